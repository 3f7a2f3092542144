// Keeps the first few of the labels that it's offered, in any order and with repeats. It drops
// those of groups.

import masks
import sorted/numbers
import ./forest { Label }

type Limit = Int where 1 <= it <= forest.max_nodes

pub type Best {
  labels: List<Label>,
  limit: Limit,
  trim_at: Int,
  trimmed: Size = 0,  // how many labels there were after the last trim

  // A label that isn't below this can't be among the first.
  pub readonly bound: Label = 0xffff_ffff,
}

pub inline fn Best.new(limit: Size?) -> Best {
  require limit != 0

  most = min(limit else forest.max_nodes, forest.max_nodes)
  var labels = List<Label>()
  labels.reserve(64)
  Best { labels, limit: most, trim_at: most }
}

pub inline fn Best.wants(self, label: Label) -> Bool { (label < @bound) & forest.is_named(label) }

// Whether anything with this many strokes could still be among the first.
pub inline fn Best.has_room_for(self, strokes: Int) -> Bool { strokes <= forest.strokes_of(@bound) }

pub inline fn Best.add(edit self, label: Label) { @labels.push(label) }

// Lends `fill` some room, and keeps as many labels from the start of it as `fill` says.
pub inline fn Best.add_by(edit self, room: Size, fill: fn(edit [Label]) -> Size) {
  start = @labels.size
  @labels.grow_by(room, 0)
  count = fill(edit @labels[start..])
  @labels.truncate(start + count)
  @tighten()
}

// Offers those of a sorted list whose radicals are on one of `sides`.
pub inline fn Best.offer_sorted(edit self, labels: [Label], sides: Sides) {
  var at: Size = 0, batch = @limit
  while at < labels.size and labels[at] < @bound {
    next = labels[at..].first_items(batch)
    if sides == all_sides {
      @labels.extend(next)
      @tighten()
    } else {
      @add_by(next.size, (edit room) => {
        var kept: Size = 0
        for label in next {
          room[kept] = label
          kept += is_on(label, sides)
        }

        kept
      })
    }

    at += next.size
    batch = min(2 * batch, forest.max_nodes)
  }
}

// A bit for each Side.
pub type Sides = u8

pub const all_sides: Sides = 0x7f

// Returns 1 if a label's radical is on one of `sides`, or else 0.
pub inline fn is_on(label: Label, sides: Sides) -> u32 { (u32(sides) >> forest.side_of(label)) & 1 }

// Lowers the bound, if enough labels have come since the last time to pay for sorting them.
pub inline fn Best.tighten(edit self) {
  if @labels.size >= @trim_at { @trim() }
}

fn Best.trim(edit self) {
  numbers.sort_u32s(edit @labels)
  kept = drop_extras(edit @labels)
  @labels.truncate(min(kept, @limit))
  @trimmed = @labels.size
  if kept >= @limit { @bound = @labels[@limit - 1] }
  @trim_at = if kept >= @limit { @limit + @limit / 2 + 1 } else { @limit + @limit / 8 }
}

pub fn Best.sorted(take self) -> List<Label> {
  if @labels.size > @trimmed { @trim() }
  take @labels
}

// Moves sorted labels down over their repeats and groups, and returns how many are left.
simd fn drop_extras(edit labels: [Label]) -> Size {
  var kept: Size = 0, done: Size = 0, squeezed = [Label(0); 64]
  while done + 64 <= labels.size {
    block = labels[done..done + 64]
    var extras =
      masks.bitmask_x32(k => (block[k] == block[k + 1]) | (not forest.is_named(block[k])))
    var dropped = 0
    for k in 0..32 { squeezed[k] = block[k] }
    while extras != 0 {
      at = extras.trailing_zeros()
      extras &= extras - 1
      squeezed[at - dropped..][..32].copy_from(block[at + 1..][..32])
      dropped += 1
    }

    labels[kept..kept + 32].copy_from(squeezed[..32])
    (kept, done) = (kept + 32 - dropped, done + 32)
  }

  var last: Label = 0xffff_ffff
  for at in done..labels.size {
    label = labels[at]
    labels[kept] = label
    kept += Int((label != last) & forest.is_named(label))
    last = label
  }

  kept
}
