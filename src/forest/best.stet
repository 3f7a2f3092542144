// Keeps the first few of the labels that it's offered, in any order and with repeats.

import sorted/numbers
import ./forest { Label }

pub type Best {
  labels: List<Label>,
  limit: Size,
  trim_at: Int,

  // A label that isn't below this can't be among the first.
  pub readonly bound: Label = 0xffff_ffff,
}

pub inline fn Best.new(limit: Size?) -> Best {
  most = min(limit else forest.max_nodes, forest.max_nodes)
  var labels = List<Label>()
  labels.reserve(64)
  Best { labels, limit: most, trim_at: most }
}

pub inline fn Best.wants(self, label: Label) -> Bool { (label < @bound) & forest.is_named(label) }

// Whether anything with this many strokes could still be among the first.
pub inline fn Best.has_room_for(self, strokes: Int) -> Bool { strokes <= forest.strokes_of(@bound) }

pub inline fn Best.add(edit self, label: Label) { @labels.push(label) }

// Offers `count` labels, without branching on whether each is wanted.
pub inline fn Best.offer_each(edit self, count: Size, label_at: fn(Size) -> Label) {
  var kept = @labels.size
  @labels.grow_by(count, 0)
  for at in 0..count {
    label = label_at(at)
    @labels[kept] = label
    kept += Int(@wants(label))
  }

  @labels.truncate(kept)
}

// Offers those of a sorted list whose radicals are on one of `sides`, which has a bit for each.
pub inline fn Best.offer_sorted(edit self, labels: [Label], sides: u8) {
  enough = @labels.size + @limit
  var at: Size = 0
  while at < labels.size and @labels.size < enough and labels[at] < @bound {
    some_more = labels[at..].first_items(max(enough - @labels.size, 16))
    @offer_each(some_more.size, k => if_on(some_more[k], sides))
    at += max(some_more.size, 1)
  }

  @tighten()
}

// Returns a label if its radical is on one of `sides`, or else one that's never wanted.
pub inline fn if_on(label: Label, sides: u8) -> Label {
  label | (((u32(sides) >> forest.side_of(label)) & 1) -% 1)
}

// Lowers the bound, if enough labels have come since the last time to pay for sorting them.
pub inline fn Best.tighten(edit self) {
  if @labels.size >= @trim_at { @trim() }
}

fn Best.trim(edit self) {
  numbers.sort_u32s(edit @labels)
  var kept: Size = 0, last: Label = 0xffff_ffff
  for at in 0..@labels.size {
    label = @labels[at]
    @labels[kept] = label
    kept += Int(label != last)
    last = label
  }

  @labels.truncate(min(kept, @limit))
  if kept >= @limit { @bound = @labels.last() else 0 }
  @trim_at = if kept >= @limit { @limit + @limit / 2 + 1 } else { @limit + @limit / 8 }
}

pub fn Best.sorted(take self) -> List<Label> {
  @trim()
  take @labels
}
