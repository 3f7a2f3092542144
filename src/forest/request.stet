// A request for a few pieces, laid out so that a link or a node is tested against all of them at
// once.

part of few_pieces

pub const max_wants = 6

pub data Want { node: u16, position: Position }

// A set of the wanted pieces, with a bit for each.
pub type Wants = u8 where it < 1 << max_wants

type Request {
  wants: ProofOnly<List<Want>>,
  all: Wants,
  is_plain: Bool = true,   // no positions, and no piece is inside a radical
  never_radicals: u8 = 0,  // the pieces that can only be found as stems

  // For each piece, its node, its strokes and its lists as a radical.
  nodes: [u32; 8] = [0xffff_ffff; 8],
  strokes: [u8; 8] = [0; 8],
  parts: Lists = Lists {},
  tips: Lists = Lists {},

  fitting: [u8; 32] = [0; 32],  // for each Spot, the pieces that may be there

  // For each link's high bits, the pieces that may be inside its radical, and the bit `is_wanted`
  // if its radical may be one of them. It's empty if no piece is inside a radical.
  held: List<u8> = [],
}

const is_wanted: u8 = 0x80

spec fn Request.is_for(self, graph: Forest) -> Bool {
  graph.is_sound()
    and are_parts(graph, @wants)
    and 2 <= @wants.size <= max_wants
    and @all == all_of(@wants)
    and @describes(graph, @wants.size)
    and (if @held.is_empty() {
      is_never_held(graph, @wants)
    } else {
      not @is_plain and @never_radicals == 0 and is_painted(graph, @wants, @held, @wants.size)
    })
}

// Whether the request has been filled in for its first few pieces.
spec fn Request.describes(self, graph: Forest, count: Int) -> Bool {
  0 <= count <= min(@wants.size, max_wants)
    and (every k in 0..8 {
      @nodes[k] == if k < count { u32(@wants[k].node) } else { 0xffff_ffff }
    })
    and (every k in 0..count {
      @strokes[k] == graph.strokes(@wants[k].node)
        and (not @is_plain or @wants[k].position == :anywhere)
    })
    and (every k in 0..8 {
      @parts.describes(graph, k, true, if k < count { Int(@wants[k].node) } else { -1 })
    })
    and (every k in 0..8 {
      @tips.describes(graph, k, false, if k < count { Int(@wants[k].node) } else { -1 })
    })
    and (every k in 0..8 {
      not has(@never_radicals, k) or (k < count and is_never_radical(graph, @wants[k].node))
    })
    and every spot: Spot {
      every k in 0..8 {
        has(@fitting[spot], k) == (k < count and spots.fits(spot, @wants[k].position))
      }
    }
}

type Lists {
  starts: [u32; 8] = [0; 8],
  sizes: [u32; 8] = [0; 8],
  highs: [Highs; 8] = [Highs {}; 8],
}

inline fn Lists.put(edit self, at: Size, list: Span) {
  (@starts[at], @sizes[at], @highs[at]) = (list.start, list.end - list.start, Highs(list))
}

inline fn Lists.has(self, at: Int, node: Node) -> Bool { u32(node) -% @starts[at] < @sizes[at] }

// Whether a list has just the parts, or just the tips, that have some radical.
spec fn Lists.describes(self, graph: Forest, at: Int, of_parts: Bool, radical: Int) -> Bool {
  0 <= at < 8 and every node in 0..min(graph.labels.size, forest.max_nodes) {
    if has_radical(graph, node, radical) and (node < graph.runs.size) == of_parts {
      @has(at, node) and @highs[at].has(u16(node / 4))
    } else {
      not @has(at, node)
    }
  }
}

const fitting_spots = Position.all.map(position => {
  var row = [u8(0); 32]
  for spot in 0..spot_count {
    row[spot] = if spots.fits(spot, position) { 0xff } else { 0 }
  }

  row
})

// The spots of a node's radical and stem, by the node's own and the side of its radical.
const inner_spots = List.filled_by(spot_count * 8, at => {
  side = Side.all.get(at % 8) else :overlaid
  (u8(spots.enter(at / 8, side)), u8(spots.enter(at / 8, side.opposite())))
})

// The quick tables for positions agree with `spots.fits` and `spots.enter`.
pub proof fn tables_are_right(spot: Spot, position: Position, side: Side) {
  claim fitting_spots[Int(position)][spot] == if spots.fits(spot, position) { 0xff } else { 0 }

  claim inner_spots[8 * spot + Int(side)].0 == spots.enter(spot, side) by { cases spot, side }
  claim inner_spots[8 * spot + Int(side)].1 == spots.enter(spot, side.opposite())
}

inline fn Request.new(graph: Forest, wants: [Want]) -> Request {
  require 2 <= wants.size <= max_wants
  proved require graph.is_sound(), are_parts(graph, wants)
  claim never panics
  claim result.is_for(graph), result.wants == wants

  var request = Request { wants: proof_only(wants), all: u8((1 << wants.size) - 1) }
  for at, want in wants { request.add(graph, at, want) }

  if wants.any(want => not graph.holders_of(want.node).is_empty()) {
    request.held = paint_holders(graph, wants)
    (request.is_plain, request.never_radicals) = (false, 0)
  } else {
    proof no_holders(graph, wants)
  }

  request
}

inline fn Request.add(edit self, graph: Forest, at: Size, want: Want) {
  proved require graph.has_graph(),
    @describes(graph, at),
    at < max_wants,
    @wants.get(at) == want,
    want.node < graph.runs.size
  claim never panics
  claim @describes(graph, at + 1), @wants == old @wants, @all == old @all, @held == old @held

  own = graph.as_radical(want.node)
  proof lists_are_exact(graph, own)
  @nodes[at] = want.node
  @strokes[at] = u8(forest.strokes_of(graph.labels[want.node]))
  @parts.put(at, own.parts)
  @tips.put(at, own.tips)
  prove @parts.describes(graph, at, true, want.node)
    and @tips.describes(graph, at, false, want.node)
  @never_radicals |= u8(Int(own.parts.size() + own.tips.size() == 0)) << at
  fits = fitting_spots[Int(want.position)]
  prove every spot: Spot {
    fits[spot] == if spots.fits(spot, want.position) { 0xff } else { 0 }
  }

  for spot in 0..32 {
    invariant every each in 0..32 {
      @fitting[each]
        == (old @fitting)[each] | if each < spot { fits[each] & (u8(1) << at) } else { 0 }
    }

    @fitting[spot] |= fits[spot] & (u8(1) << at)
  }

  @is_plain &= want.position == :anywhere
}

fn paint_holders(graph: Forest, wants: [Want]) -> List<u8> {
  proved require graph.is_sound(), are_parts(graph, wants), wants.size <= max_wants
  claim never panics
  claim is_painted(graph, wants, result, wants.size)

  var held = List.filled(graph.labels.size.ceil_div(4), u8(0))
  for at, want in wants {
    invariant is_painted(graph, wants, held, at)

    spec before = held
    own = graph.as_radical(want.node)
    paint_radical(edit held, own, is_wanted)
    holders = graph.holders_of(want.node)
    for index, holder in holders {
      invariant is_over(held, before) and is_marked(held, own, is_wanted)
      invariant every each in holders[..index] {
        each.radical < graph.radicals.size
          and is_marked(held, graph.radicals[each.radical], u8(1) << at)
      }

      paint_radical(edit held, graph.radicals[holder.radical], u8(1) << at)
    }

    prove every node in graph.whole_count..graph.labels.size {
      if is_held(graph, graph.radical(node), want.node) { held[node / 4] & (u8(1) << at) != 0 }
    } by {
      graph.halves_are_parts(node)
      has_a_holder(graph, graph.row(node), want.node)
    }
  }

  held
}

inline fn paint_radical(edit held: [u8], radical: Radical, bit: u8) {
  proved require bit != 0,
    radical.parts.start <= radical.parts.end <= 4 * held.size,
    radical.tips.start <= radical.tips.end <= 4 * held.size
  claim never panics
  claim is_over(held, old held), is_marked(held, radical, bit)

  paint(edit held, radical.parts, bit)
  paint(edit held, radical.tips, bit)
}

inline fn paint(edit held: [u8], list: Span, bit: u8) {
  claim is_over(held, old held)
  claim every node in Int(list.start)..list.end { held[node / 4] & bit == bit }

  if list.size() == 0 { return }
  for edit bits in held[list.start / 4..list.end.ceil_div(4)] { bits |= bit }
}

// Returns the pieces that are a node's radical.
inline fn Request.with_radical_of(self, node: Node) -> u8 {
  claim every k in 0..8 {
    has(result, k) == (@parts.has(k, node) or @tips.has(k, node))
  }

  var wants = u8(0)
  for k in 0..8 {
    invariant every i in 0..8 {
      has(wants, i) == (i < k and (@parts.has(i, node) or @tips.has(i, node)))
    }

    wants |= if @parts.has(k, node) | @tips.has(k, node) { u8(1) << k } else { 0 }
  }

  wants
}

// Returns the pieces that are this node.
inline fn Request.with_node(self, node: Node) -> u8 {
  claim every k in 0..8 { has(result, k) == (@nodes[k] == node) }

  var wants = u8(0)
  for k in 0..8 {
    wants |= if @nodes[k] == u32(node) { u8(1) << k } else { 0 }
  }

  wants
}

// Returns the pieces that may be inside a node's radical, and perhaps `is_wanted`.
inline fn Request.held_by(self, node: Node) -> u8 { @held.get(node / 4) else 0 }
