// What it means for a node to have a set of the wanted pieces, and the laws that `supply_of` uses.

part of few_pieces

pub spec fn has(set: u8, k: Int) -> Bool { 0 <= k < 8 and (set >> k) & 1 == 1 }

pub spec fn only(k: Int) -> Wants {
  if 0 <= k < max_wants { u8(1) << k } else { 0 }
}

pub spec fn all_of(wants: [Want]) -> Wants { u8((1 << min(wants.size, max_wants)) - 1) }

spec fn offers(supply: Supply, set: Wants) -> Bool { (supply >> set) & 1 == 1 }

// Whether a supply has all of a set but one of its pieces.
spec fn needs_only(supply: Supply, set: Wants, k: Int) -> Bool {
  has(set, k) and offers(supply, set & ~only(k))
}

spec fn splits(set: Wants, a: Wants, b: Wants) -> Bool {
  opaque

  a | b == set and a & b == 0
}

pub spec fn are_parts(graph: Forest, wants: [Want]) -> Bool {
  every want in wants { want.node < graph.runs.size }
}

// Whether a node in some spot will do as one of the pieces.
pub spec fn is_piece(wants: [Want], k: Int, node: Int, spot: Spot) -> Bool {
  0 <= k < min(wants.size, max_wants)
    and wants[k].node == node
    and spots.fits(spot, wants[k].position)
}

// Whether a node in some spot has a separate copy of each piece in a set.
pub spec fn has_set(graph: Forest, wants: [Want], node: Int, spot: Spot, set: Wants) -> Bool {
  decreases (graph.strokes(node), 1)

  (any k in 0..max_wants { set == only(k) and is_piece(wants, k, node, spot) })
    or halves_have(graph, wants, node, spot, set)
}

pub spec fn halves_have(graph: Forest, wants: [Want], node: Int, spot: Spot, set: Wants) -> Bool {
  opaque

  claim set != 0 or result
  decreases (graph.strokes(node), 0)

  set == 0
    or (graph.is_split(node) and any a: Wants {
      any b: Wants {
        splits(set, a, b)
          and has_set(graph, wants, graph.radical(node), radical_spot(graph, node, spot), a)
          and has_set(graph, wants, graph.stem(node), stem_spot(graph, node, spot), b)
      }
    })
}

spec fn radical_spot(graph: Forest, node: Int, spot: Spot) -> Spot {
  spots.enter(spot, graph.side(node))
}

spec fn stem_spot(graph: Forest, node: Int, spot: Spot) -> Spot {
  spots.enter(spot, graph.side(node).opposite())
}

// The pieces that a node's radical takes, in some way of sharing out a set between its halves.
pub spec fn radical_share(
  graph: Forest,
  wants: [Want],
  node: Int,
  spot: Spot,
  set: Wants,
) -> Wants {
  opaque

  u8(
    range_list(0, 64)
        .find_where(a => 0 <= a < 64 and is_share(graph, wants, node, spot, set, u8(a)))
      else 0
  )
}

spec fn is_share(
  graph: Forest,
  wants: [Want],
  node: Int,
  spot: Spot,
  set: Wants,
  a: Wants,
) -> Bool {
  a & set == a
    and has_set(graph, wants, graph.radical(node), radical_spot(graph, node, spot), a)
    and has_set(graph, wants, graph.stem(node), stem_spot(graph, node, spot), set & ~a)
}

pub proof fn take_apart(graph: Forest, wants: [Want], node: Int, spot: Spot, set: Wants) {
  require halves_have(graph, wants, node, spot, set), set != 0 or graph.is_split(node)
  claim graph.is_split(node),
    is_share(graph, wants, node, spot, set, radical_share(graph, wants, node, spot, set))

  prove every a: Wants {
    every b: Wants {
      if splits(set, a, b) { a & set == a and b == set & ~a and range_list(0, 64)[a] == a }
    }
  }

  prove set != 0 or (range_list(0, 64)[0] == 0 and is_share(graph, wants, node, spot, set, 0))
}

pub proof fn put_together(graph: Forest, wants: [Want], node: Int, spot: Spot, a: Wants, b: Wants) {
  require graph.is_split(node), a & b == 0
  require has_set(graph, wants, graph.radical(node), radical_spot(graph, node, spot), a)
  require has_set(graph, wants, graph.stem(node), stem_spot(graph, node, spot), b)
  claim halves_have(graph, wants, node, spot, a | b)
}

// Whether a supply from elsewhere and a node's halves have a set between them.
spec fn with_halves(
  graph: Forest,
  wants: [Want],
  outside: Supply,
  node: Int,
  spot: Spot,
  set: Wants,
) -> Bool {
  opaque

  any b: Wants {
    leaves(outside, set, b) and halves_have(graph, wants, node, spot, b)
  }
}

// The same, if the node may also be taken whole.
spec fn with_all_of(
  graph: Forest,
  wants: [Want],
  outside: Supply,
  node: Int,
  spot: Spot,
  set: Wants,
) -> Bool {
  opaque

  any b: Wants {
    leaves(outside, set, b) and has_set(graph, wants, node, spot, b)
  }
}

// Whether a supply has all of a set but some of its pieces.
spec fn leaves(outside: Supply, set: Wants, rest: Wants) -> Bool {
  rest & set == rest and offers(outside, set & ~rest)
}

proof fn leaves_twice(outside: Supply, set: Wants, a: Wants, b: Wants) {
  claim (b & set == b and leaves(outside, set & ~b, a))
    == (a & b == 0 and leaves(outside, set, a | b))
}

proof fn whole_or_halves(
  graph: Forest,
  wants: [Want],
  outside: Supply,
  node: Int,
  spot: Spot,
  set: Wants,
) {
  claim with_all_of(graph, wants, outside, node, spot, set)
    == (with_halves(graph, wants, outside, node, spot, set) or any k in 0..max_wants {
      is_piece(wants, k, node, spot) and needs_only(outside, set, k)
    })

  unfold with_all_of(graph, wants, outside, node, spot, set)
  unfold with_halves(graph, wants, outside, node, spot, set)
  prove every k in 0..max_wants { needs_only(outside, set, k) == leaves(outside, set, only(k)) }
  prove every k in 0..max_wants {
    if is_piece(wants, k, node, spot) { has_set(graph, wants, node, spot, only(k)) }
  }
}

proof fn radical_then_stem(
  graph: Forest,
  wants: [Want],
  before: Supply,
  after: Supply,
  node: Int,
  spot: Spot,
  set: Wants,
) {
  spec radical = graph.radical(node)
  spec its_spot = radical_spot(graph, node, spot)

  require graph.is_split(node)
  require every each: Wants {
    offers(after, each) == with_all_of(graph, wants, before, radical, its_spot, each)
  }

  claim with_halves(graph, wants, before, node, spot, set)
    == with_all_of(graph, wants, after, graph.stem(node), stem_spot(graph, node, spot), set)

  prove every both: Wants {
    if leaves(before, set, both) and halves_have(graph, wants, node, spot, both) {
      with_all_of(graph, wants, after, graph.stem(node), stem_spot(graph, node, spot), set)
    }
  } by {
    take_apart(graph, wants, node, spot, both)
    a = radical_share(graph, wants, node, spot, both)
    leaves_twice(before, set, a, both & ~a)
    prove a & (both & ~a) == 0 and a | (both & ~a) == both
    prove leaves(before, set & ~(both & ~a), a)
    prove leaves(after, set, both & ~a)
  }

  prove every b: Wants {
    if leaves(after, set, b)
        and has_set(graph, wants, graph.stem(node), stem_spot(graph, node, spot), b) {
      with_halves(graph, wants, before, node, spot, set)
    }
  } by {
    unfold with_all_of(graph, wants, before, radical, its_spot, set & ~b)
    prove every a: Wants {
      if leaves(before, set & ~b, a) and has_set(graph, wants, radical, its_spot, a) {
        with_halves(graph, wants, before, node, spot, set)
      }
    } by {
      leaves_twice(before, set, a, b)
      put_together(graph, wants, node, spot, a, b)
    }
  }
}

proof fn from_nothing(graph: Forest, wants: [Want], node: Int, spot: Spot, set: Wants) {
  claim with_halves(graph, wants, only_nothing, node, spot, set)
    == halves_have(graph, wants, node, spot, set)

  prove every b: Wants { leaves(only_nothing, set, b) == (b == set) }
}

// The copies of a piece that are in a node, which may be the piece itself.
spec fn copies_in(graph: Forest, node: Int, piece: Int) -> Int {
  claim result >= 0
  decreases (graph.strokes(node), 1)

  Int(node == piece) + copies_below(graph, node, piece)
}

spec fn copies_below(graph: Forest, node: Int, piece: Int) -> Int {
  claim result >= 0
  decreases (graph.strokes(node), 0)

  if not graph.is_split(node) { return 0 }
  copies_in(graph, graph.radical(node), piece) + copies_in(graph, graph.stem(node), piece)
}

spec fn is_held(graph: Forest, node: Int, piece: Int) -> Bool {
  copies_below(graph, node, piece) > 0
}

spec fn node_of(wants: [Want], k: Int) -> Int {
  if 0 <= k < wants.size { wants[k].node } else { -1 }
}

// How many of a set's pieces are copies of one node.
spec fn need(wants: [Want], set: Wants, piece: Int) -> Int {
  opaque

  claim result >= 0

  Int(has(set, 0) and node_of(wants, 0) == piece)
    + Int(has(set, 1) and node_of(wants, 1) == piece)
    + Int(has(set, 2) and node_of(wants, 2) == piece)
    + Int(has(set, 3) and node_of(wants, 3) == piece)
    + Int(has(set, 4) and node_of(wants, 4) == piece)
    + Int(has(set, 5) and node_of(wants, 5) == piece)
}

// The strokes of a set's pieces.
spec fn weight(graph: Forest, wants: [Want], set: Wants) -> Int {
  weight_of_first(graph, wants, set, max_wants)
}

spec fn weight_of_first(graph: Forest, wants: [Want], set: Wants, count: Int) -> Int {
  claim 0 <= result <= 255 * max(count, 0)
  decreases count

  if count <= 0 { return 0 }
  weight_of_first(graph, wants, set, count - 1)
    + if has(set, count - 1) { graph.strokes(node_of(wants, count - 1)) } else { 0 }
}

proof fn needs_add(wants: [Want], set: Wants, some_of: Wants, piece: Int) {
  require some_of & set == some_of
  claim need(wants, set, piece) == need(wants, some_of, piece) + need(wants, set & ~some_of, piece)

  unfold need(wants, set, piece)
}

proof fn weights_add(graph: Forest, wants: [Want], set: Wants, some_of: Wants, count: Int) {
  require some_of & set == some_of
  claim weight_of_first(graph, wants, set, count)
    == weight_of_first(graph, wants, some_of, count)
      + weight_of_first(graph, wants, set & ~some_of, count)
  decreases count

  if count > 0 { weights_add(graph, wants, set, some_of, count - 1) }
}

proof fn of_one(graph: Forest, wants: [Want], k: Int, piece: Int) {
  require 0 <= k < max_wants
  claim need(wants, only(k), piece) == Int(node_of(wants, k) == piece), need(wants, 0, piece) == 0
  claim weight(graph, wants, only(k)) == graph.strokes(node_of(wants, k)),
    weight(graph, wants, 0) == 0
}

proof fn needs_its_own(wants: [Want], set: Wants, k: Int) {
  claim if has(set, k) { need(wants, set, node_of(wants, k)) > 0 }
}

// A node that has a set has enough copies of each piece, and enough strokes.
proof fn has_enough(graph: Forest, wants: [Want], node: Int, spot: Spot, set: Wants, piece: Int) {
  require graph.has_graph(), 0 <= node < graph.labels.size, has_set(graph, wants, node, spot, set)
  claim need(wants, set, piece) <= copies_in(graph, node, piece),
    weight(graph, wants, set) <= graph.strokes(node)
  claim set & all_of(wants) == set
  claim if halves_have(graph, wants, node, spot, set) {
    need(wants, set, piece) <= copies_below(graph, node, piece)
  }

  decreases graph.strokes(node)

  of_one(graph, wants, 0, piece)
  if not halves_have(graph, wants, node, spot, set) {
    of_one(graph, wants, set.trailing_zeros(), piece)
  } else if set != 0 {
    take_apart(graph, wants, node, spot, set)
    a = radical_share(graph, wants, node, spot, set)
    has_enough(graph, wants, graph.radical(node), radical_spot(graph, node, spot), a, piece)
    has_enough(graph, wants, graph.stem(node), stem_spot(graph, node, spot), set & ~a, piece)
    needs_add(wants, set, a, piece)
    weights_add(graph, wants, set, a, max_wants)
  }
}

// Each piece that a node's halves have is held by it.
proof fn halves_hold(graph: Forest, wants: [Want], node: Int, spot: Spot, set: Wants, k: Int) {
  require graph.has_graph(),
    0 <= node < graph.labels.size,
    halves_have(graph, wants, node, spot, set),
    has(set, k)
  claim k < min(wants.size, max_wants), is_held(graph, node, wants[k].node)

  has_enough(graph, wants, node, spot, set, node_of(wants, k))
}

proof fn adds_nothing(graph: Forest, wants: [Want], outside: Supply, node: Int, spot: Spot) {
  require graph.has_graph(),
    0 <= node < graph.labels.size,
    every want in wants { not is_held(graph, node, want.node) }
  claim every set: Wants {
    offers(outside, set) == with_halves(graph, wants, outside, node, spot, set)
  }

  prove every b: Wants { b == 0 or not halves_have(graph, wants, node, spot, b) } by {
    halves_hold(graph, wants, node, spot, b, b.trailing_zeros())
  }

  prove every set: Wants {
    offers(outside, set) == with_halves(graph, wants, outside, node, spot, set)
  } by {
    prove leaves(outside, set, 0) == offers(outside, set)
      and halves_have(graph, wants, node, spot, 0)
  }
}

spec fn has_radical(graph: Forest, node: Int, radical: Int) -> Bool {
  node >= graph.whole_count and graph.radical(node) == radical
}

spec fn is_never_radical(graph: Forest, piece: Int) -> Bool {
  every node in 0..graph.labels.size { not has_radical(graph, node, piece) }
}

spec fn is_never_held(graph: Forest, wants: [Want]) -> Bool {
  every node in graph.whole_count..graph.labels.size {
    every want in wants { not is_held(graph, graph.radical(node), want.node) }
  }
}

// Whether a table marks each link whose radical is, or holds, one of the first few pieces.
spec fn is_painted(graph: Forest, wants: [Want], held: [u8], count: Int) -> Bool {
  held.size == (graph.labels.size + 3) / 4 and every node in graph.whole_count..graph.labels.size {
    every k in 0..min(count, min(wants.size, max_wants)) {
      (not is_held(graph, graph.radical(node), wants[k].node) or held[node / 4] & only(k) != 0)
        and (graph.radical(node) != wants[k].node or held[node / 4] & is_wanted != 0)
    }
  }
}

spec fn is_over(held: [u8], before: [u8]) -> Bool {
  held.size == before.size and every at, bits in before { held[at] & bits == bits }
}

spec fn is_marked(held: [u8], radical: Radical, bit: u8) -> Bool {
  every node in 0..4 * held.size { not radical.has(node) or held[node / 4] & bit != 0 }
}

proof fn lists_are_exact(graph: Forest, own: Radical) {
  require graph.has_graph(),
    graph.radicals.has(own)
      or (own == Radical { node: own.node }
        and every each in graph.radicals { each.node != own.node })
  claim every node in 0..graph.labels.size {
    own.parts.has(node) == (has_radical(graph, node, own.node) and node < graph.runs.size)
  }

  claim every node in 0..graph.labels.size {
    own.tips.has(node) == (has_radical(graph, node, own.node) and node >= graph.runs.size)
  }
}

proof fn is_somewhere(graph: Forest, node: Int, from: Spot, piece: Int) {
  require is_held(graph, node, piece)
  claim any to: Spot { graph.is_inside(node, from, piece, to) }
  decreases graph.strokes(node)

  (half, spot) = if copies_in(graph, graph.radical(node), piece) > 0 {
    (graph.radical(node), radical_spot(graph, node, from))
  } else {
    (graph.stem(node), stem_spot(graph, node, from))
  }

  prove every to: Spot {
    if graph.has_copy(half, spot, piece, to) { graph.is_inside(node, from, piece, to) }
  }

  if half == piece {
    prove graph.has_copy(half, spot, piece, spot)
  } else {
    is_somewhere(graph, half, spot, piece)
  }
}

proof fn has_a_holder(graph: Forest, row: Int, piece: u16) {
  require graph.is_sound(),
    0 <= row < graph.radicals.size,
    is_held(graph, graph.radicals[row].node, piece)
  claim any holder in graph.holders { holder.piece == piece and holder.radical == row }

  is_somewhere(graph, graph.radicals[row].node, 0, piece)
  prove any to: Spot { forest.is_held(graph.holders, row, piece, to) }
}

proof fn no_holders(graph: Forest, wants: [Want]) {
  require graph.is_sound(),
    every want in wants {
      every holder in graph.holders { holder.piece != want.node }
    }

  claim is_never_held(graph, wants)

  prove every node in graph.whole_count..graph.labels.size {
    every want in wants { not is_held(graph, graph.radical(node), want.node) }
  } by {
    has_a_holder(graph, graph.row(node), want.node)
  }
}

proof fn Request.holds_nothing(self, graph: Forest, node: Node) {
  require @is_for(graph), graph.whole_count <= node < graph.labels.size, @held_by(node) & @all == 0
  claim every want in @wants { not is_held(graph, graph.radical(node), want.node) }
}
