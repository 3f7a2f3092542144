// Finds the characters that have one piece, which are all those that its upward lists lead to.

import ../layout { Side }
import ../spots { Position, Spot }
import ./best { Best }
import ./forest { Forest, Radical, Span }

// A position asks for at most two sides. This has a bit for each that a copy of the piece is on,
// within some node, or that isn't asked for. A split further out overrules those inside it.
type Progress = u8 where it < 4

const in_position: Progress = 3

type Rule {
  at_start: Progress,
  spots_with: [u32; 4],  // for each Progress, a bit for each Spot that gives it
  in_radical: Steps,
  in_stem: Steps,
}

// What a split does to each Progress, by the side that the split's radical is on.
type Steps { next: [[Progress; 8]; 4] = [[0; 8]; 4], finishing: [u8; 4] = [0; 4] }

const rules = Position.all.map(position => rule_for(position))

table sides_of(position: Position) -> List<Side> {
  :anywhere     => []
  :left         => [:left]
  :right        => [:right]
  :top          => [:top]
  :bottom       => [:bottom]
  :outer        => [:outer]
  :inner        => [:inner]
  :top_left     => [:top, :left]
  :top_right    => [:top, :right]
  :bottom_left  => [:bottom, :left]
  :bottom_right => [:bottom, :right]
}

fn rule_for(position: Position) -> Rule {
  asked = sides_of(position)
  var spots_with = [u32(0); 4]
  for spot in 0..spots.spot_count {
    spots_with[progress_of(asked, (_, side) => spots.is_on(spot, side))] |= u32(1) << spot
  }

  Rule {
    at_start: progress_of(asked, (_, _) => false),
    spots_with,
    in_radical: steps_for(asked, side => side),
    in_stem: steps_for(asked, side => side.opposite()),
  }
}

fn progress_of(asked: [Side], is_on: fn(Int, Side) -> Bool) -> Progress {
  var progress = u8(0)
  for bit in 0..2 {
    if bit >= asked.size or is_on(bit, asked[bit]) { progress |= u8(1) << bit }
  }

  progress
}

fn steps_for(asked: [Side], side_of_copy: fn(Side) -> Side) -> Steps {
  var steps = Steps {}
  for before in 0..4 {
    for number, of_radical in Side.all {
      on = side_of_copy(of_radical)
      after = progress_of(asked, (bit, side) => {
        side == on or (side != on.opposite() and (before >> bit) & 1 == 1)
      })

      steps.next[before][number] = after
      if after == in_position { steps.finishing[before] |= u8(1) << number }
    }
  }

  steps
}

pub fn find(graph: Forest, piece: u16, position: Position, edit found: Best) {
  rule = rules[Int(position)]
  from_radical(graph, graph.as_radical(piece), rule, rule.at_start, edit found)
  from_stem(graph, piece, rule, rule.at_start, edit found)
  for holder in graph.holders_of(piece) {
    for progress in reverse u8(0)..=in_position {
      if holder.spots & rule.spots_with[progress] == 0 { continue }
      from_radical(graph, graph.radicals[holder.radical], rule, progress, edit found)
      if progress == in_position { break }
    }
  }
}

// Offers everything that's built on a radical which has the piece.
simd fn from_radical(
  graph: Forest,
  radical: Radical,
  rule: Rule,
  progress: Progress,
  edit found: Best,
) {
  sides = rule.in_radical.finishing[progress]
  if sides != 0 {
    found.offer_sorted(graph.labels[radical.tips.start..radical.tips.end], sides)
  }

  for node in radical.parts.start..radical.parts.end {
    label = graph.labels[node]
    if label > found.bound | 7 { return }
    from_stem(
      graph,
      u16(node),
      rule,
      rule.in_radical.next[progress][forest.side_of(label)],
      edit found,
    )
  }
}

// Offers a part that has the piece, and everything in its run.
inline fn from_stem(graph: Forest, stem: u16, rule: Rule, progress: Progress, edit found: Best) {
  run = graph.runs[stem]
  if rule.at_start == in_position {
    found.offer_each(run.size(), k => graph.labels[graph.link(k + run.start)])
    return found.tighten()
  }

  if progress == in_position and found.wants(graph.labels[stem]) { found.add(graph.labels[stem]) }

  // The parts on the way up to a link all have different strokes.
  var by_strokes: [Progress; 256] = [0; 256], here = progress
  by_strokes[forest.strokes_of(graph.labels[stem])] = progress
  found.offer_each(run.size() - 1, k => {
    node = graph.link(k + run.start + 1)
    label = graph.labels[node]
    var below = here
    if graph.is_part(node) {
      below = by_strokes[forest.strokes_of(graph.labels[graph.stems[node]])]
      here = rule.in_stem.next[below][forest.side_of(label)]
      by_strokes[forest.strokes_of(label)] = here
    }

    best.if_on(label, rule.in_stem.finishing[below])
  })

  found.tighten()
}
