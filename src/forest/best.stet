// Keeps the first few of the labels that it's offered, in any order and with repeats. It drops
// those of nodes with no name.

part proofs/best

import masks
import sorted/numbers
import ./forest { Label }

type Limit = Int where 1 <= it <= forest.max_nodes

// No node has this label, since it has no such side.
const no_label: Label = 0xffff_ffff

pub type Best {
  labels: List<Label>,
  pub readonly limit: Limit,
  trim_at: Int,
  trimmed: Size = 0,  // how many labels there were after the last trim

  // A label that isn't below this can't be among the first.
  pub readonly bound: Label = no_label,

  // The right answers. A search has to prove that it offers no others.
  pub readonly right: ProofOnly<List<Label>>,
}

pub spec fn Best.is_valid(self) -> Bool {
  opaque

  @trimmed <= min(@labels.size, @limit)
    and is_rising(@labels[..@trimmed])
    and (every at in 0..@trimmed { forest.is_named(@labels[at]) })
    and (@bound == no_label or (@trimmed == @limit and @bound == @labels[@limit - 1]))
    and every label in @labels { @may_take(label) }
}

pub spec fn is_rising(labels: [Label]) -> Bool {
  every j in 0..labels.size {
    every i in 0..j { labels[i] < labels[j] }
  }
}

pub spec fn Best.may_take(self, label: Label) -> Bool { label != no_label and @right.has(label) }

// Whether there's no more need to offer a label.
pub spec fn Best.covers(self, label: Label) -> Bool {
  label >= @bound or not forest.is_named(label) or @labels.has(label)
}

// Whether this is an earlier one, after some more offers.
pub spec fn Best.follows(self, earlier: Best) -> Bool {
  @is_valid()
    and (@limit == earlier.limit and @right == earlier.right and @bound <= earlier.bound)
    and every label: Label { @covers(label) or not earlier.covers(label) }
}

pub inline fn Best.new(limit: Size?, take right: ProofOnly<List<Label>>) -> Best {
  require limit != 0
  claim result.is_valid(), result.right == right
  claim result.limit == min(limit else forest.max_nodes, forest.max_nodes)

  most = min(limit else forest.max_nodes, forest.max_nodes)
  var labels = List<Label>()
  labels.reserve(64)
  Best { labels, limit: most, trim_at: most, right }
}

pub inline fn Best.wants(self, label: Label) -> Bool { (label < @bound) & forest.is_named(label) }

// Whether anything with this many strokes could still be among the first.
pub inline fn Best.has_room_for(self, strokes: Int) -> Bool { strokes <= forest.strokes_of(@bound) }

pub inline fn Best.add(edit self, label: Label) {
  proved require @is_valid(), @may_take(label)
  claim @follows(old self), @covers(label)

  @labels.push(label)
}

// Lends `fill` some room, and keeps as many labels from the start of it as `fill` says. The caller
// proves what that does, by `was_added_to`.
pub inline fn Best.add_by(edit self, room: Size, fill: fn(edit [Label]) -> Size) {
  start = @labels.size
  @labels.grow_by(room, 0)
  count = fill(edit @labels[start..])
  @labels.truncate(start + count)
}

pub proof fn Best.was_added_to(self, earlier: Best, more: [Label]) {
  require earlier.is_valid(), @labels == earlier.labels + more
  require identical(self, Best { ..earlier, labels: @labels })
  require every label in more { earlier.may_take(label) }
  claim @follows(earlier), every label in more { @covers(label) }
}

// Whether the named labels are in order. The unnamed may be in any order among themselves.
pub spec fn is_ordered(labels: [Label]) -> Bool {
  every j in 0..labels.size {
    every i in 0..j { labels[i] <= labels[j] or not forest.is_named(labels[j]) }
  }
}

// Offers those of a sorted list whose radicals are on one of `sides`.
pub inline fn Best.offer_sorted(edit self, labels: [Label], sides: Sides) {
  proved require @is_valid(), is_ordered(labels)
  proved require every label in labels {
    forest.side_of(label) < 7 and (is_on(label, sides) == 0 or @may_take(label))
  }

  claim never panics
  claim terminates
  claim @follows(old self), every label in labels { is_on(label, sides) == 0 or @covers(label) }

  var at: Size = 0, batch = @limit
  while at < labels.size and labels[at] < @bound {
    decreases labels.size - at

    next = labels[at..].first_items(batch)
    @offer_on(next, sides)
    @tighten()
    at += next.size
    batch = min(2 * batch, forest.max_nodes)
  }
}

inline fn Best.offer_on(edit self, labels: [Label], sides: Sides) {
  proved require @is_valid()
  proved require every label in labels {
    forest.side_of(label) < 7 and (is_on(label, sides) == 0 or @may_take(label))
  }

  claim never panics
  claim @follows(old self), every label in labels { is_on(label, sides) == 0 or @covers(label) }

  if sides == all_sides {
    @labels.extend(labels)
  } else {
    @add_by(labels.size, (edit room) => copy_on(labels, sides, edit room))
  }

  proof @was_added_to(old self, @labels[old @labels.size..])
}

inline fn copy_on(labels: [Label], sides: Sides, edit room: [Label]) -> Size {
  require room.size == labels.size
  claim result <= room.size
  claim room[..result] == labels.filter(label => is_on(label, sides) == 1)

  var kept: Size = 0
  for label in labels {
    room[kept] = label
    kept += is_on(label, sides)
  }

  kept
}

// A bit for each Side.
pub type Sides = u8

pub const all_sides: Sides = 0x7f

// Returns 1 if a label's radical is on one of `sides`, or else 0.
pub inline fn is_on(label: Label, sides: Sides) -> u32 { (u32(sides) >> forest.side_of(label)) & 1 }

// Lowers the bound, if enough labels have come since the last time to pay for sorting them.
pub inline fn Best.tighten(edit self) {
  proved require @is_valid()
  claim @follows(old self)

  if @labels.size >= @trim_at { @trim() }
}

fn Best.trim(edit self) {
  proved require @is_valid()
  claim never panics
  claim terminates
  claim @follows(old self), @trimmed == @labels.size

  numbers.sort_u32s(edit @labels)
  kept = drop_extras(edit @labels)
  spec tidy = @labels[..kept]
  prove is_tidy(tidy, old @labels, no_label)
  proof if @bound != no_label {
    more_come_sooner((old @labels)[..@trimmed], tidy, @limit - 1)
  }

  @labels.truncate(min(kept, @limit))
  @trimmed = @labels.size
  if kept >= @limit { @bound = @labels[@limit - 1] }
  @trim_at = if kept >= @limit { @limit + @limit / 2 + 1 } else { @limit + @limit / 8 }
  prove every label in tidy { @covers(label) }
}

pub fn Best.sorted(take self) -> List<Label> {
  proved require @is_valid()
  claim never panics
  claim terminates
  claim result.size <= old @limit, is_rising(result)
  claim every label in result { forest.is_named(label) and (old @right).has(label) }

  // An answer that was offered is only left out of a full list, and it comes after all of that.
  claim every label in old @right {
    if (old self).covers(label)
        and forest.is_named(label)
        and label != no_label
        and not result.has(label) {
      result.size == old @limit
        and result.size < old @right.size
        and every each in result { each < label }
    }
  }

  if @labels.size > @trimmed { @trim() }
  proof pigeonhole(@labels, label => label, @right)
  take @labels
}

// Moves sorted labels down over their repeats and the unnamed, and returns how many are left.
simd fn drop_extras(edit labels: [Label]) -> Size {
  proved require is_sorted(labels), not labels.has(no_label)
  claim never panics
  claim terminates
  claim result <= labels.size, is_tidy(labels[..result], old labels, no_label)

  var kept: Size = 0, done: Size = 0, squeezed = [Label(0); 64]
  while done + 64 <= labels.size {
    // What's kept is written over labels that have been read, so the rest are as they were.
    invariant kept <= done <= labels.size and labels[done..] == (old labels)[done..]

    proof survivors_are_tidy(labels[..kept], old labels, done, 32)
    count = squeeze(labels[done..done + 64], edit squeezed)
    labels[kept..kept + 32].copy_from(squeezed[..32])
    (kept, done) = (kept + count, done + 32)
  }

  var last = no_label
  for at in done..labels.size {
    invariant kept <= at and labels[at..] == (old labels)[at..]
    invariant last == if at == done { no_label } else { (old labels)[at - 1] }
    invariant is_tidy(
      labels[..kept],
      old labels,
      if at == done { (old labels).get(done) else no_label } else { last + 1 },
    )

    label = labels[at]
    labels[kept] = label
    kept += Int((label != last) & forest.is_named(label))
    last = label
  }

  kept
}

// Copies the first 32 labels of a block, without their extras, and returns how many that leaves.
inline fn squeeze(block: [Label], edit squeezed: [Label; 64]) -> Size {
  require block.size == 64
  claim never panics
  claim terminates
  claim result <= 32 and squeezed[..result] == survivors(block, 32)

  var extras = masks.bitmask_x32(k => (block[k] == block[k + 1]) | (not forest.is_named(block[k])))
  var dropped = 0
  for k in 0..32 { squeezed[k] = block[k] }
  spec var done = 0
  while extras != 0 {
    invariant 0 <= dropped <= done <= 32 and squeezed[..done - dropped] == survivors(block, done)
    invariant every k in done..32 { squeezed[k - dropped] == block[k] }
    invariant every k in 0..32 {
      ((extras >> k) & 1 == 1) == (k >= done and is_extra(block, k))
    }

    at = extras.trailing_zeros()
    extras &= extras - 1
    prove every k in done..at + 1 { squeezed[..k - dropped] == survivors(block, k) }
    squeezed[at - dropped..][..32].copy_from(block[at + 1..][..32])
    dropped += 1
    spec done = at + 1
  }

  prove every k in done..33 { squeezed[..k - dropped] == survivors(block, k) }
  32 - dropped
}
