// Finds the characters that have from two to six pieces.
//
// A character is a stack of radicals on a stem. The lowest of its wanted pieces is either a stem,
// or in a radical whose upward list leads to one. The others are then in radicals in that stem's
// run, and since a link tells its radical, most runs are ruled out by one vector comparison.

import ../layout { Side }
import ../spots { Position, Spot, spot_count }
import ./best { Best }
import ./forest { Forest, Node, Span }
import ./scans { Highs, Scan }

pub const max_wants = 6

pub data Want { node: u16, position: Position }

// A set of the wanted pieces, with a bit for each.
type Wants = u8 where it < 1 << max_wants

// A set of those sets, with a bit for each one that has separate copies.
type Supply = u64

const only_nothing: Supply = 1

type Request {
  all: Wants,
  is_plain: Bool = true,   // no positions, and no piece is inside a radical
  never_radicals: u8 = 0,  // the pieces that can only be found as stems

  // For each piece, its node, its strokes and its lists as a radical.
  nodes: [u32; 8] = [0xffff_ffff; 8],
  strokes: [u8; 8] = [0; 8],
  parts: Lists = Lists {},
  tips: Lists = Lists {},

  fitting: [u8; 32] = [0; 32],  // for each Spot, the pieces that may be there

  // For each link's high bits, the pieces that may be inside its radical, and the bit `is_wanted`
  // if its radical may be one of them. It's empty if no piece is inside a radical.
  held: List<u8> = [],
}

const is_wanted: u8 = 0x80

type Lists {
  starts: [u32; 8] = [0; 8],
  sizes: [u32; 8] = [0; 8],
  highs: [Highs; 8] = [Highs {}; 8],
}

inline fn Lists.put(edit self, at: Size, list: Span) {
  (@starts[at], @sizes[at], @highs[at]) = (list.start, list.end - list.start, Highs(list))
}

const fitting_spots = Position.all.map(position => {
  var row = [u8(0); 32]
  for spot in 0..spot_count {
    row[spot] = if spots.fits(spot, position) { 0xff } else { 0 }
  }

  row
})

// The spots of a node's radical and stem, by the node's own and the side of its radical.
const inner_spots = List.filled_by(spot_count * 8, at => {
  side = Side.all.get(at % 8) else :overlaid
  (u8(spots.enter(at / 8, side)), u8(spots.enter(at / 8, side.opposite())))
})

inline fn Request.new(graph: Forest, wants: [Want]) -> Request {
  require wants.size <= max_wants
  proved require graph.is_sound()

  var request = Request { all: u8((1 << wants.size) - 1) }
  for at, want in wants {
    own = graph.as_radical(want.node)
    request.nodes[at] = want.node
    request.strokes[at] = u8(forest.strokes_of(graph.labels[want.node]))
    request.parts.put(at, own.parts)
    request.tips.put(at, own.tips)
    request.never_radicals |= u8(Int(own.parts.size() + own.tips.size() == 0)) << at
    fits = fitting_spots[Int(want.position)]
    for spot in 0..32 { request.fitting[spot] |= fits[spot] & (u8(1) << at) }
    request.is_plain &= want.position == :anywhere
  }

  if wants.any(want => not graph.holders_of(want.node).is_empty()) {
    request.held = paint_holders(graph, wants)
    (request.is_plain, request.never_radicals) = (false, 0)
  }

  request
}

fn paint_holders(graph: Forest, wants: [Want]) -> List<u8> {
  proved require graph.is_sound()

  var held = List.filled(graph.labels.size.ceil_div(4), u8(0))
  for at, want in wants {
    own = graph.as_radical(want.node)
    for list in [own.parts, own.tips] { paint(edit held, list, is_wanted) }
    for holder in graph.holders_of(want.node) {
      radical = graph.radicals[holder.radical]
      for list in [radical.parts, radical.tips] { paint(edit held, list, u8(1) << at) }
    }
  }

  held
}

inline fn paint(edit held: [u8], list: Span, bit: u8) {
  if list.size() == 0 { return }
  for edit bits in held[list.start / 4..list.end.ceil_div(4)] { bits |= bit }
}

pub simd fn find(graph: Forest, wants: [Want], edit found: Best) {
  require 2 <= wants.size <= max_wants
  proved require graph.is_sound()

  request = Request(graph, wants)
  for at, want in wants {
    if wants[..at].any(earlier => earlier.node == want.node) { continue }
    others = request.all & ~(u8(1) << at)
    if others & request.never_radicals != 0 { continue }
    request.climb(graph, graph.runs[want.node..][..1], others, edit found)
    request.climb_each(graph, graph.as_radical(want.node).parts, others, edit found)
  }

  if not request.held.is_empty() { request.climb_from_holders(graph, wants, edit found) }
}

// Searches from each radical that has some of the pieces inside it.
fn Request.climb_from_holders(self, graph: Forest, wants: [Want], edit found: Best) {
  proved require graph.is_sound()

  var inside = List.filled(graph.radicals.size, u8(0))
  for at, want in wants {
    for holder in graph.holders_of(want.node) { inside[holder.radical] |= u8(1) << at }
  }

  for want in wants {
    for holder in graph.holders_of(want.node) {
      missing = @all & ~replace(edit inside[holder.radical], 0)
      if missing == @all { continue }
      radical = graph.radicals[holder.radical]
      @climb_each(graph, radical.parts, missing, edit found)
      if missing != 0 { continue }

      // A tip whose stem has any of the pieces is reached through that stem.
      var sides = u8(0)
      for side in 0..Side.all.size {
        supply = @supply_inside(graph, radical.node, inner_spots[side].0, only_nothing)
        if @is_met(supply) { sides |= u8(1) << side }
      }

      if sides != 0 {
        found.offer_sorted(graph.labels[radical.tips.start..radical.tips.end], sides)
      }
    }
  }
}

// Searches the run of each part in a list, until those that are left have too many strokes.
inline fn Request.climb_each(self, graph: Forest, list: Span, missing: Wants, edit found: Best) {
  var strokes = 0
  for at in 0..max_wants { strokes += Int(@strokes[at]) * ((missing >> at) & 1) }
  for first in Int(list.start)..list.end by batch_size {
    if not found.has_room_for(strokes + forest.strokes_of(graph.labels[first])) { return }
    @climb(graph, graph.runs[first..min(first + batch_size, list.end)], missing, edit found)
  }
}

const batch_size = 64

// Offers the matches in some stems' runs, given the pieces that the stems can't supply.
// allow(may-not-terminate): each level has fewer pieces missing
simd fn Request.climb(self, graph: Forest, runs: [Span], missing: Wants, edit found: Best) {
  if missing == 0 {
    for run in runs { @offer(graph, run.start, run.end, edit found) }
    return found.tighten()
  }

  if missing & @never_radicals != 0 { return }
  var scan = Scan {}
  while scan.run < runs.size {
    @scan_for(graph, runs, missing, edit scan)
    for sighting in scan.sightings[..scan.count] {
      var links = sighting.links
      while links != 0 {
        at = sighting.start + u32(links.trailing_zeros())
        links &= links - 1
        node = graph.link(at)
        if graph.labels[node] >= found.bound { continue }

        // A radical is one copy of itself, but may hold any number of what's inside it.
        own = @with_radical_of(node) & missing
        left = missing & ~(own & (0 -% own)) & ~(@held.get(node / 4) else 0)
        if left == missing or (scan.done.start <= at) & (at < scan.done.end) { continue }
        if graph.is_part(node) {
          scan.done = graph.runs[node]
          if left == 0 {
            @offer(graph, at, scan.done.end, edit found)
          } else {
            @climb(graph, graph.runs[node..node + 1], left, edit found)
          }
        } else if left == 0 {
          @offer_tip(graph, at, node, edit found)
        }
      }
    }

    found.tighten()
  }
}

// Goes on looking for links whose radicals may have a missing piece.
inline fn Request.scan_for(self, graph: Forest, runs: [Span], missing: Wants, edit scan: Scan) {
  if not @held.is_empty() {
    return scan.by_table(graph.link_highs, runs, @held, missing | is_wanted)
  }

  // Only the last piece to be found can be a tip's radical.
  first = missing.trailing_zeros()
  rest = missing & (missing -% 1)
  if rest & (rest -% 1) == 0 {
    other = if rest == 0 { @tips.highs[first] } else { @parts.highs[rest.trailing_zeros()] }
    scan.for_two(graph.link_highs, runs, @parts.highs[first], other)
  } else {
    scan.for_some(graph.link_highs, runs, @parts.highs, missing)
  }
}

// Returns the pieces that are a node's radical.
inline fn Request.with_radical_of(self, node: Node) -> u8 {
  var wants = u8(0)
  for k in 0..8 {
    is_in = (u32(node) -% @parts.starts[k] < @parts.sizes[k])
      | (u32(node) -% @tips.starts[k] < @tips.sizes[k])
    wants |= if is_in { u8(1) << k } else { 0 }
  }

  wants
}

// Returns the pieces that are this node.
inline fn Request.with_node(self, node: Node) -> u8 {
  var wants = u8(0)
  for k in 0..8 {
    wants |= if @nodes[k] == u32(node) { u8(1) << k } else { 0 }
  }

  wants
}

// Offers the nodes of a run that meet the request. All of them do if it's plain.
simd fn Request.offer(self, graph: Forest, start: Size, end: Size, edit found: Best) {
  var last_part: Node = 0
  for at in start..end {
    node = graph.link(at)
    label = graph.labels[node]
    var stem = last_part
    if not @is_plain and graph.is_part(node) { (stem, last_part) = (graph.stems[node], node) }
    if not found.wants(label) { continue }
    if @is_plain or @is_met(@supply_of(graph, node, stem, 0, only_nothing)) { found.add(label) }
  }
}

// Does the same for a tip whose radical is needed.
inline fn Request.offer_tip(self, graph: Forest, at: Size, tip: Node, edit found: Best) {
  label = graph.labels[tip]
  if not @is_plain {
    spot = inner_spots[forest.side_of(label)].0
    if @held.is_empty() and @with_radical_of(tip) & @fitting[spot] == 0 { return }
    if not @is_met(@supply_of(graph, tip, graph.stem_at(at), 0, only_nothing)) { return }
  }

  found.add(label)
}

inline fn Request.is_met(self, supply: Supply) -> Bool { (supply >> @all) & 1 == 1 }

// Returns what the halves of a part add to a supply, which is nothing if it's unsplit.
// allow(may-not-terminate): each half has fewer strokes than its node
inline fn Request.supply_inside(
  self,
  graph: Forest,
  node: Node,
  spot: u8,
  outside: Supply,
) -> Supply {
  if node < graph.whole_count { return outside }
  @supply_of(graph, node, graph.stems[node], spot, outside)
}

// Returns what the halves of a node in some spot can supply, together with a supply from elsewhere.
// allow(may-not-terminate): each half has fewer strokes than its node
simd fn Request.supply_of(
  self,
  graph: Forest,
  top: Node,
  its_stem: Node,
  its_spot: u8,
  outside: Supply,
) -> Supply {
  var node = top, stem = its_stem, spot = its_spot
  var of_radicals = outside, with_a_stem: Supply = 0
  loop {
    (of_radical, of_stem) = inner_spots[8 * Int(spot) + forest.side_of(graph.labels[node])]
    with_whole = one_more(of_radicals, @with_radical_of(node) & @fitting[of_radical])
    if (@held.get(node / 4) else 0) & @all != 0 {
      of_radicals = @supply_inside(graph, graph.radical_of(node), of_radical, of_radicals)
    }

    // A stem that's taken whole uses up all that's below.
    of_radicals |= with_whole
    with_a_stem |= one_more(of_radicals, @with_node(stem) & @fitting[of_stem])
    if stem < graph.whole_count { return of_radicals | with_a_stem }
    (node, stem, spot) = (stem, graph.stems[stem], of_stem)
  }
}

// For each piece, the sets that lack it.
const lacking: [Supply; 9] = [
  0x5555_5555_5555_5555, 0x3333_3333_3333_3333, 0x0f0f_0f0f_0f0f_0f0f,
  0x00ff_00ff_00ff_00ff, 0x0000_ffff_0000_ffff, 0x0000_0000_ffff_ffff, 0, 0, 0,
]

// Returns the sets that come from adding any one of `choices` to a set that lacks it.
inline fn one_more(supply: Supply, choices: u8) -> Supply {
  // There's nearly always one choice or none, so the first pass is made to work for both.
  var more: Supply = 0, rest = choices
  loop {
    decreases rest

    more |= (supply & lacking[rest.trailing_zeros()]) <<% (rest & (0 -% rest) & 63)
    rest &= rest -% 1
    if rest == 0 { return more }
  }
}
