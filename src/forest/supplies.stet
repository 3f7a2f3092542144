// Works out which sets of a few pieces have separate copies in a node. It does what `tallies` and
// `matcher` do, with all of the sets in one word.

part of few_pieces

// A set of sets of the wanted pieces, with a bit for each one that has separate copies.
type Supply = u64

const only_nothing: Supply = 1

inline fn Request.is_met(self, supply: Supply) -> Bool { (supply >> @all) & 1 == 1 }

// Returns what the halves of a part add to a supply, which is nothing if it's unsplit.
// allow(deep-input): each level has fewer strokes, and a node has at most 255
inline fn Request.supply_inside(
  self,
  graph: Forest,
  node: Node,
  spot: u8,
  outside: Supply,
) -> Supply {
  proved require @is_for(graph), node < graph.runs.size, spot < spot_count
  claim never panics except ["deep recursion"]
  claim every set: Wants {
    offers(result, set) == with_halves(graph, @wants, outside, node, spot, set)
  }

  claim terminates
  decreases 2 * graph.strokes(node) + 1

  if node < graph.whole_count {
    proof adds_nothing(graph, @wants, outside, node, spot)
    return outside
  }

  @supply_of(graph, node, graph.stems[node], spot, outside)
}

// Returns what the halves of a node in some spot can supply, together with a supply from elsewhere.
simd fn Request.supply_of(
  self,
  graph: Forest,
  top: Node,
  its_stem: Node,
  its_spot: u8,
  outside: Supply,
) -> Supply {
  proved require @is_for(graph),
    graph.whole_count <= top < graph.labels.size,
    its_stem == graph.stem(top),
    its_spot < spot_count
  claim never panics except ["deep recursion"]
  claim terminates
  claim every set: Wants {
    offers(result, set) == with_halves(graph, @wants, outside, top, its_spot, set)
  }

  decreases 2 * graph.strokes(top)

  var node = top, stem = its_stem, spot = its_spot
  var of_radicals = outside, with_a_stem: Supply = 0
  loop {
    invariant graph.whole_count <= node < graph.labels.size
      and stem == graph.stem(node)
      and spot < spot_count
    invariant graph.strokes(node) <= graph.strokes(top)
    invariant every set: Wants {
      with_halves(graph, @wants, outside, top, its_spot, set)
        == (offers(with_a_stem, set) or with_halves(graph, @wants, of_radicals, node, spot, set))
    }

    decreases graph.strokes(node)

    proof graph.halves_are_parts(node)
    proof tables_are_right(spot, :anywhere, graph.side(node))
    (of_radical, of_stem) = inner_spots[8 * Int(spot) + forest.side_of(graph.labels[node])]
    spec before = of_radicals
    with_whole = one_more(of_radicals, @radical_choices(proof_only(graph), node, of_radical))
    if @held_by(node) & @all != 0 {
      of_radicals = @supply_inside(graph, graph.radical_of(node), of_radical, of_radicals)
    } else {
      proof @holds_nothing(graph, node)
      proof adds_nothing(graph, @wants, before, graph.radical(node), of_radical)
    }

    // A stem that's taken whole uses up all that's below.
    of_radicals |= with_whole
    with_stem = one_more(of_radicals, @stem_choices(proof_only(graph), stem, of_stem))
    prove every set: Wants {
      offers(of_radicals, set)
        == with_all_of(graph, @wants, before, graph.radical(node), of_radical, set)
    } by {
      whole_or_halves(graph, @wants, before, graph.radical(node), of_radical, set)
    }

    prove every set: Wants {
      with_halves(graph, @wants, before, node, spot, set)
        == (offers(with_stem, set) or with_halves(graph, @wants, of_radicals, stem, of_stem, set))
    } by {
      radical_then_stem(graph, @wants, before, of_radicals, node, spot, set)
      whole_or_halves(graph, @wants, of_radicals, stem, of_stem, set)
    }

    with_a_stem |= with_stem
    if stem < graph.whole_count {
      proof adds_nothing(graph, @wants, of_radicals, stem, of_stem)
      return of_radicals | with_a_stem
    }

    (node, stem, spot) = (stem, graph.stems[stem], of_stem)
  }
}

// Returns the pieces that a node's radical could be taken as, in its spot.
inline fn Request.radical_choices(self, graph: ProofOnly<Forest>, node: Node, spot: u8) -> u8 {
  proved require @is_for(graph), graph.whole_count <= node < graph.labels.size, spot < spot_count
  claim every k in 0..8 {
    has(result, k) == is_piece(@wants, k, graph.radical(node), spot)
  }

  @with_radical_of(node) & @fitting[spot]
}

inline fn Request.stem_choices(self, graph: ProofOnly<Forest>, stem: Node, spot: u8) -> u8 {
  proved require @is_for(graph), spot < spot_count
  claim every k in 0..8 { has(result, k) == is_piece(@wants, k, stem, spot) }

  @with_node(stem) & @fitting[spot]
}

// For each piece, the sets that lack it.
const lacking: [Supply; 9] = [
  0x5555_5555_5555_5555, 0x3333_3333_3333_3333, 0x0f0f_0f0f_0f0f_0f0f,
  0x00ff_00ff_00ff_00ff, 0x0000_ffff_0000_ffff, 0x0000_0000_ffff_ffff, 0, 0, 0,
]

// Returns the sets that come from adding any one of `choices` to a set that lacks it.
inline fn one_more(supply: Supply, choices: u8) -> Supply {
  // No copy is made up or used twice, and none is dropped.
  claim every set: Wants {
    offers(result, set) == any k in 0..max_wants { has(choices, k) and needs_only(supply, set, k) }
  }

  // There's nearly always one choice or none, so the first pass is made to work for both.
  var more: Supply = 0, rest = choices
  loop {
    invariant rest & choices == rest
    invariant every set: Wants {
      offers(more, set) == any k in 0..max_wants {
        has(choices, k) and not has(rest, k) and needs_only(supply, set, k)
      }
    }

    decreases rest

    more |= with_lowest(supply, rest)
    prove every k in 0..8 {
      has(rest & (rest -% 1), k) == (has(rest, k) and k != rest.trailing_zeros())
    }

    rest &= rest -% 1
    if rest == 0 { return more }
  }
}

inline fn with_lowest(supply: Supply, choices: u8) -> Supply {
  claim every set: Wants {
    offers(result, set) == needs_only(supply, set, choices.trailing_zeros())
  }

  (supply & lacking[choices.trailing_zeros()]) <<% (choices & (0 -% choices) & 63)
}
