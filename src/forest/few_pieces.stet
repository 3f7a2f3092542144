// Finds the characters that have from two to six pieces.
//
// A character is a stack of radicals on a stem. The lowest of its wanted pieces is either a stem,
// or in a radical whose upward list leads to one. The others are then in radicals in that stem's
// run, and since a link tells its radical, most runs are ruled out by one vector comparison.

import masks
import ../layout { Side }
import ../spots { Position, Spot, spot_count }
import ./best { Best }
import ./forest { Forest, Node, Span, window }

pub const max_wants = 6

pub data Want { node: u16, position: Position }

// A set of the wanted pieces, with a bit for each.
type Wants = u8 where it < 1 << max_wants

// A set of those sets, with a bit for each one that has separate copies.
type Supply = u64

const only_nothing: Supply = 1

type Request {
  all: Wants,
  is_plain: Bool = true,  // no positions, and no piece is inside a radical

  // For each piece, its node and its lists as a radical.
  nodes: [u32; 8] = [0xffff_ffff; 8],
  parts: Lists = Lists {},
  tips: Lists = Lists {},

  fitting: [u8; 32] = [0; 32],  // for each Spot, the pieces that may be there

  // For each link's high bits, the pieces that may be inside its radical, and the bit `is_wanted`
  // if its radical may be one of them. It's empty if no piece is inside a radical.
  held: List<u8> = [],
}

const is_wanted: u8 = 0x80

type Lists { starts: [u32; 8] = [0; 8], sizes: [u32; 8] = [0; 8] }

// The high bits of the links into a list are from `first` to `first + more`.
type Highs { first: u16, more: u16 }

inline fn Lists.highs(self, want: Int) -> Highs {
  (start, size) = (@starts[want], @sizes[want])
  if size == 0 { return Highs { first: 0xffff, more: 0 } }
  Highs { first: u16(start / 4), more: u16((start % 4 + size - 1) / 4) }
}

const fitting_spots = Position.all.map(position => {
  var row = [u8(0); 32]
  for spot in 0..spot_count {
    row[spot] = if spots.fits(spot, position) { 0xff } else { 0 }
  }

  row
})

// The spots of a node's radical and stem, by the node's own and the side of its radical.
const inner_spots = List.filled_by(spot_count * 8, at => {
  side = Side.all.get(at % 8) else :overlaid
  (u8(spots.enter(at / 8, side)), u8(spots.enter(at / 8, side.opposite())))
})

inline fn Request.new(graph: Forest, wants: [Want]) -> Request {
  require wants.size <= max_wants

  var request = Request { all: u8((1 << wants.size) - 1) }
  for at, want in wants {
    own = graph.as_radical(want.node)
    request.nodes[at] = want.node
    (request.parts.starts[at], request.parts.sizes[at]) = (own.parts.start, u32(own.parts.size()))
    (request.tips.starts[at], request.tips.sizes[at]) = (own.tips.start, u32(own.tips.size()))
    fits = fitting_spots[Int(want.position)]
    for spot in 0..32 { request.fitting[spot] |= fits[spot] & (u8(1) << at) }
    if want.position != :anywhere { request.is_plain = false }
  }

  if wants.any(want => not graph.holders_of(want.node).is_empty()) {
    request.held = paint_holders(graph, wants)
    request.is_plain = false
  }

  request
}

fn paint_holders(graph: Forest, wants: [Want]) -> List<u8> {
  var held = List.filled(graph.labels.size.ceil_div(4), u8(0))
  for at, want in wants {
    own = graph.as_radical(want.node)
    for list in [own.parts, own.tips] { paint(edit held, list, is_wanted) }
    for holder in graph.holders_of(want.node) {
      radical = graph.radicals[holder.radical]
      for list in [radical.parts, radical.tips] { paint(edit held, list, u8(1) << at) }
    }
  }

  held
}

inline fn paint(edit held: [u8], list: Span, bit: u8) {
  if list.size() == 0 { return }
  for edit bits in held[list.start / 4..list.end.ceil_div(4)] { bits |= bit }
}

pub simd fn find(graph: Forest, wants: [Want], edit found: Best) {
  require 2 <= wants.size <= max_wants

  request = Request(graph, wants)
  for at, want in wants {
    if wants[..at].any(earlier => earlier.node == want.node) { continue }
    others = request.all & ~(u8(1) << at)
    request.climb(graph, want.node, others, edit found)
    found.tighten()
    request.climb_each(graph, graph.as_radical(want.node).parts, others, edit found)
  }

  if not request.held.is_empty() { request.climb_from_holders(graph, wants, edit found) }
}

// Searches from each radical that has some of the pieces inside it.
fn Request.climb_from_holders(self, graph: Forest, wants: [Want], edit found: Best) {
  var inside = List.filled(graph.radicals.size, u8(0))
  for at, want in wants {
    for holder in graph.holders_of(want.node) { inside[holder.radical] |= u8(1) << at }
  }

  for want in wants {
    for holder in graph.holders_of(want.node) {
      missing = @all & ~replace(edit inside[holder.radical], 0)
      if missing == @all { continue }
      radical = graph.radicals[holder.radical]
      @climb_each(graph, radical.parts, missing, edit found)
      if missing != 0 { continue }

      // A tip whose stem has any of the pieces is reached through that stem.
      var sides = u8(0)
      for side in 0..Side.all.size {
        supply = @supply_inside(graph, radical.node, inner_spots[side].0, only_nothing)
        if @is_met(supply) { sides |= u8(1) << side }
      }

      if sides != 0 {
        found.offer_sorted(graph.labels[radical.tips.start..radical.tips.end], sides)
      }
    }
  }
}

// Searches the run of each part in a list, until those that are left have too many strokes.
simd fn Request.climb_each(self, graph: Forest, list: Span, missing: Wants, edit found: Best) {
  var rarest = 0, fewest = forest.max_nodes, strokes = 0
  for at in 0..max_wants {
    if missing & (u8(1) << at) == 0 { continue }
    strokes += forest.strokes_of(graph.labels[@nodes[at]])
    count = Int(@parts.sizes[at]) + @tips.sizes[at]
    if count < fewest { (rarest, fewest) = (at, count) }
  }

  if fewest == 0 and @held.is_empty() { return }
  (parts, tips) = (@parts.highs(rarest), @tips.highs(rarest))
  for first in Int(list.start)..list.end by 32 {
    if not found.has_room_for(strokes + forest.strokes_of(graph.labels[first])) { return }

    var promising = u64(0)
    for k, run in graph.runs[first..min(first + 32, list.end)] {
      near = links_into(graph, Int(run.start) + 1, parts, tips).trailing_zeros()
      promising |= u64(Int((near + 1 < run.size()) | (not @held.is_empty()))) << k
    }

    while promising != 0 {
      @climb(graph, first + promising.trailing_zeros(), missing, edit found)
      promising &= promising - 1
    }

    found.tighten()
  }
}

// Returns a bit for each of a window's links that may lead into either of two lists.
inline fn links_into(graph: Forest, start: Size, a: Highs, b: Highs) -> u32 {
  highs = graph.link_highs[start..start + window]
  masks.bitmask_x32(k => (highs[k] -% a.first <= a.more) | (highs[k] -% b.first <= b.more))
}

// Offers the matches in a stem's run, given the pieces that the stem can't supply.
// allow(may-not-terminate): each level has fewer pieces missing
simd fn Request.climb(self, graph: Forest, stem: Node, missing: Wants, edit found: Best) {
  run = graph.runs[stem]
  if missing == 0 { return @offer(graph, run.start, run.end, edit found) }

  // Only the last piece to be found can be a tip's radical.
  a = @parts.highs(missing.trailing_zeros())
  but_first = missing & (missing - 1)
  b = if but_first == 0 {
    @tips.highs(missing.trailing_zeros())
  } else {
    @parts.highs(but_first.trailing_zeros())
  }

  var done = Int(run.start) + 1
  for start in done..run.end by window {
    var near = u64(0)
    size = min(run.end - start, window)
    if @held.is_empty() {
      near = links_into(graph, start, a, b)
      var rest = but_first & (but_first -% 1)
      while rest != 0 {
        other = @parts.highs(rest.trailing_zeros())
        near |= links_into(graph, start, other, other)
        rest &= rest - 1
      }

      near &= (u64(1) << size) - 1
    } else {
      for k, high in graph.link_highs[start..start + size] {
        near |= u64(Int(@held[high] & (missing | is_wanted) != 0)) << k
      }
    }

    while near != 0 {
      at = start + near.trailing_zeros()
      near &= near - 1
      node = graph.link(at)
      own = @with_radical_of(node) & missing
      left = missing & ~(own & (0 -% own)) & ~(@held.get(node / 4) else 0)
      if at < done or left == missing { continue }
      if graph.is_part(node) {
        @climb(graph, node, left, edit found)
        done = graph.runs[node].end
      } else if left == 0 {
        @offer(graph, at, at + 1, edit found)
      }
    }
  }
}

// Returns the pieces that are a node's radical.
inline fn Request.with_radical_of(self, node: Node) -> u8 {
  var wants = u8(0)
  for k in 0..8 {
    is_in = (u32(node) -% @parts.starts[k] < @parts.sizes[k])
      | (u32(node) -% @tips.starts[k] < @tips.sizes[k])
    wants |= if is_in { u8(1) << k } else { 0 }
  }

  wants
}

// Returns the pieces that are this node.
inline fn Request.with_node(self, node: Node) -> u8 {
  var wants = u8(0)
  for k in 0..8 {
    wants |= if @nodes[k] == u32(node) { u8(1) << k } else { 0 }
  }

  wants
}

// Offers those of some links' nodes that meet the request. All of them do if it's plain.
inline fn Request.offer(self, graph: Forest, start: Size, end: Size, edit found: Best) {
  for at in start..end {
    node = graph.link(at)
    label = graph.labels[node]
    if not found.wants(label) { continue }
    if @is_plain or @is_met(@supply_of(graph, node, graph.stem_at(at), 0, only_nothing)) {
      found.add(label)
    }
  }
}

inline fn Request.is_met(self, supply: Supply) -> Bool { (supply >> @all) & 1 == 1 }

inline fn Request.supply_inside(
  self,
  graph: Forest,
  node: Node,
  spot: u8,
  outside: Supply,
) -> Supply {
  if node < graph.whole_count { return outside }
  @supply_of(graph, node, graph.stems[node], spot, outside)
}

// Returns what the halves of a node in some spot can supply, together with a supply from elsewhere.
// allow(may-not-terminate): each half has fewer strokes than its node
simd fn Request.supply_of(
  self,
  graph: Forest,
  top: Node,
  its_stem: Node,
  its_spot: u8,
  outside: Supply,
) -> Supply {
  var node = top, stem = its_stem, spot = its_spot
  var of_radicals = outside, with_a_stem: Supply = 0
  loop {
    (of_radical, of_stem) = inner_spots[8 * Int(spot) + forest.side_of(graph.labels[node])]
    with_whole = one_more(of_radicals, @with_radical_of(node) & @fitting[of_radical])
    if (@held.get(node / 4) else 0) & @all != 0 {
      of_radicals = @supply_inside(graph, graph.radical_of(node), of_radical, of_radicals)
    }

    // A stem that's taken whole uses up all that's below.
    of_radicals |= with_whole
    with_a_stem |= one_more(of_radicals, @with_node(stem) & @fitting[of_stem])
    if stem < graph.whole_count { return of_radicals | with_a_stem }
    (node, stem, spot) = (stem, graph.stems[stem], of_stem)
  }
}

// For each piece, the sets that lack it.
const lacking: [Supply; 9] = [
  0x5555_5555_5555_5555, 0x3333_3333_3333_3333, 0x0f0f_0f0f_0f0f_0f0f,
  0x00ff_00ff_00ff_00ff, 0x0000_ffff_0000_ffff, 0x0000_0000_ffff_ffff, 0, 0, 0,
]

// Returns the sets that come from adding any one of `choices` to a set that lacks it.
inline fn one_more(supply: Supply, choices: u8) -> Supply {
  var more: Supply = 0, rest = choices
  loop {
    decreases rest

    more |= (supply & lacking[rest.trailing_zeros()]) <<% (rest & (0 -% rest) & 63)
    rest &= rest -% 1
    if rest == 0 { return more }
  }
}
