// Finds the characters that have one piece, which are all those that its upward lists lead to.

import masks
import ../layout { Side }
import ../spots { Position, Spot }
import ./best { Best, Sides }
import ./forest { Forest, Label, Radical, Span }

// A position asks for at most two sides. This has a bit for each that a copy of the piece is on,
// within some node, or that isn't asked for. A split further out overrules those inside it.
type Progress = u8 where it < 4

// A bit for each Progress that some copy has.
type Copies = u8 where it < 16

const in_position: Copies = 1 << 3

type Rule {
  spots_with: [u32; 4],  // for each Progress, a bit for each Spot that gives it
  in_radical: Steps,
  in_stem: Steps,
}

// What a split does to some copies, by the side that the split's radical is on, and the sides that
// put one of them in position.
type Steps { next: [[Copies; 8]; 16] = [[0; 8]; 16], finishing: [Sides; 16] = [0; 16] }

// Returns the copies that are in some spots, given a bit for each.
inline fn Rule.copies_in(self, some_spots: u32) -> Copies {
  var copies = u8(0)
  for progress in 0..4 {
    copies |= u8(Int(@spots_with[progress] & some_spots != 0)) << progress
  }

  copies
}

const rules = Position.all.map(position => rule_for(position))

table sides_of(position: Position) -> List<Side> {
  :anywhere     => []
  :left         => [:left]
  :right        => [:right]
  :top          => [:top]
  :bottom       => [:bottom]
  :outer        => [:outer]
  :inner        => [:inner]
  :top_left     => [:top, :left]
  :top_right    => [:top, :right]
  :bottom_left  => [:bottom, :left]
  :bottom_right => [:bottom, :right]
}

fn rule_for(position: Position) -> Rule {
  asked = sides_of(position)
  var spots_with = [u32(0); 4]
  for spot in 0..spots.spot_count {
    spots_with[progress_of(asked, (_, side) => spots.is_on(spot, side))] |= u32(1) << spot
  }

  Rule {
    spots_with,
    in_radical: steps_for(asked, side => side),
    in_stem: steps_for(asked, side => side.opposite()),
  }
}

fn progress_of(asked: [Side], is_on: fn(Int, Side) -> Bool) -> Progress {
  var progress = u8(0)
  for bit in 0..2 {
    if bit >= asked.size or is_on(bit, asked[bit]) { progress |= u8(1) << bit }
  }

  progress
}

fn steps_for(asked: [Side], side_of_copy: fn(Side) -> Side) -> Steps {
  var steps = Steps {}
  for before in 0..4 {
    for number, of_radical in Side.all {
      on = side_of_copy(of_radical)
      after = progress_of(asked, (bit, side) => {
        side == on or (side != on.opposite() and (before >> bit) & 1 == 1)
      })

      for copies in 0..16 {
        if (copies >> before) & 1 == 0 { continue }
        steps.next[copies][number] |= u8(1) << after
        if u8(1) << after == in_position { steps.finishing[copies] |= u8(1) << number }
      }
    }
  }

  steps
}

type Climber {
  rule: read Rule,

  // For each part, the copies that have been found in it. It's empty if any position will do.
  copies: List<Copies>,

  // For each link in a batch, the sides that its node's radical must be on for the node to match.
  needed: List<Sides> = [],
}

pub simd fn find(graph: Forest, piece: u16, position: Position, edit found: Best) {
  proved require graph.is_sound()

  rule = rules[Int(position)]
  var climber = Climber { rule, copies: [] }
  itself = rule.copies_in(u32(1) << spots.whole_character)
  if position != :anywhere {
    climber.copies.grow_to(graph.runs.size, 0)
    climber.copies[piece] = itself
  } else {
    found.add(graph.labels[piece])
  }

  climber.from_radical(graph, graph.as_radical(piece), itself, edit found)
  run = graph.runs[piece]
  above = [Span { start: run.start + 1, end: run.end }]
  climber.offer_runs(graph, above, Span {}, rule.in_stem.finishing[itself], edit found)
  for holder in graph.holders_of(piece) {
    climber.from_radical(
      graph,
      graph.radicals[holder.radical],
      rule.copies_in(holder.spots),
      edit found,
    )
  }
}

// Offers everything that's built on a radical which has the piece.
simd fn Climber.from_radical(
  edit self,
  graph: Forest,
  radical: Radical,
  copies: Copies,
  edit found: Best,
) {
  steps = @rule.in_radical
  if steps.finishing[copies] != 0 {
    found.offer_sorted(graph.labels[radical.tips.start..radical.tips.end], steps.finishing[copies])
  }

  var start = radical.parts.start, batch: u32 = 32
  while start < radical.parts.end and graph.labels[start] < found.bound {
    decreases Int(radical.parts.end) - start

    labels = graph.labels[start..min(start + batch, radical.parts.end)]
    if not @copies.is_empty() {
      for k, label in labels {
        @copies[k + start] |= steps.next[copies][forest.side_of(label)]
      }
    }

    // What's built on a part has more strokes, so the last few parts are only offered themselves.
    stems_end = start + u32(labels.count(label => label < found.bound & 0xff00_0000))
    last_few = Span {
      start: stems_end,
      end: start + u32(labels.count(label => label < found.bound)),
    }

    @offer_runs(graph, graph.runs[start..stems_end], last_few, 0, edit found)
    start += batch
    batch = min(2 * batch, 256)
  }
}

// Offers the nodes in some runs, and some more parts. `at_first` is for any tips before a part.
simd fn Climber.offer_runs(
  edit self,
  graph: Forest,
  runs: [Span],
  more: Span,
  at_first: Sides,
  edit found: Best,
) {
  count = runs.sum(run => run.size()) + more.size()
  bound = copy found.bound
  found.add_by(count + 64, (edit room) => {
    var at: Size = 0
    for run in runs {
      graph.unpack_links(run.start, run.end - run.start, edit room[at..])
      at += run.size()
    }

    for k, edit node in room[at..count] { node = u32(k + more.start) }
    if @copies.is_empty() { return keep_below(graph.labels, bound, edit room[..count]) }

    @needed.grow_to(count + 128, 0)
    follow_copies(graph, @rule.in_stem, room, at_first, edit @copies, edit @needed)
    keep_on_sides(graph.labels, bound, @needed[..count], edit room[..count])
  })

  found.tighten()
}

// Passes the copies in each stem up to the parts on it, and says what sides each node needs. The
// last 64 nodes are padding.
simd fn follow_copies(
  graph: Forest,
  steps: Steps,
  nodes: [u32],
  at_first: Sides,
  edit copies: [Copies],
  edit needed: [Sides],
) {
  count = nodes.size - 64
  part_count = u32(copies.size)
  stems = graph.stems[..copies.size]
  labels = graph.labels[..copies.size]
  var for_tips = at_first
  for start in 0..count by 64 {
    block = nodes[start..start + 64]
    edit sides = needed[start..start + 128]
    for k in 0..64 { sides[k] = for_tips }
    var parts =
      masks.bitmask_x64(k => block[k] < part_count) & (~u64(0) >> (64 - min(count - start, 64)))
    while parts != 0 {
      at = parts.trailing_zeros()
      parts &= parts - 1
      node = block[at]
      below = copies[stems[node]]
      here = copies[node] | steps.next[below][forest.side_of(labels[node])]
      copies[node] = here

      // This is for the tips that follow. The next part overwrites the rest.
      for_tips = steps.finishing[here]
      for k in 0..64 { sides[at + k] = for_tips }
      sides[at] = if here >= in_position { best.all_sides } else { 0 }
    }
  }
}

// Replaces nodes by those of their labels that are below a bound, and returns how many are.
fn keep_below(labels: [Label], bound: Label, edit nodes: [u32]) -> Size {
  var kept: Size = 0
  for at in 0..nodes.size {
    label = labels[nodes[at]]
    nodes[kept] = label
    kept += Int(label < bound)
  }

  kept
}

// Does the same for the nodes whose radicals are on a side that they need.
simd fn keep_on_sides(labels: [Label], bound: Label, needed: [Sides], edit nodes: [u32]) -> Size {
  require needed.size == nodes.size

  var kept: Size = 0
  for at in 0..nodes.size {
    label = labels[nodes[at]]
    nodes[kept] = label
    kept += Int(label < bound) & best.is_on(label, needed[at])
  }

  kept
}
