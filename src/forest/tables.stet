// Reads a forest as a table of `meaning`'s, and ties the searches' own words to that module's.

import ../meaning { Part, Shares }
import ../nodes
import ../search { Match, Piece }
import ../spots { Spot }
import ./best { Best }
import ./few_pieces { Want, Wants }
import ./forest { Forest, Label }

pub spec fn table_of(graph: Forest) -> [meaning.Node] {
  opaque

  claim result.size == graph.labels.size, every at, node in result { node == node_at(graph, at) }

  range_list(0, graph.labels.size).map(at => node_at(graph, at))
}

pub spec fn node_at(graph: Forest, at: Int) -> meaning.Node {
  halves = [
    Part { node: graph.radical(at), side: graph.side(at) },
    Part { node: graph.stem(at), side: graph.side(at).opposite() },
  ]
  meaning.Node {
    name: name_in(graph.label(at)),
    strokes: graph.strokes(at),
    parts: if at < graph.whole_count { [] } else { halves },
  }
}

pub spec fn name_in(label: Label) -> Char? {
  opaque

  claim if forest.is_label(label) { (result is not none) == forest.is_named(label) }
  claim every character: Char {
    (result == character) == (nodes.rank_of(character) == forest.rank_of(label))
  }

  if forest.rank_of(label) < forest.unnamed_rank {
    nodes.character_at(forest.rank_of(label))
  } else {
    none
  }
}

pub proof fn is_a_table(graph: Forest) {
  require graph.has_graph()

  spec table = table_of(graph)
  claim meaning.is_table(table)

  prove every at, node in table {
    node.strokes > 0
      and (every each in node.parts { meaning.is_smaller(table, each.node, at) })
      and (node.parts.is_empty() or node.strokes == meaning.strokes_in(table, node.parts))
  } by {
    graph.halves_are_parts(at)
  }

  prove every j in 0..table.size {
    every i in 0..j { table[j].name is none or table[i].name != table[j].name }
  } by {
    if table[j].name is some(name) {
      prove forest.rank_of(graph.labels[i])
        == nodes.rank_of(name)
        == forest.rank_of(graph.labels[j])
    }
  }
}

// Whether a want is for a piece's node, in its position.
pub spec fn stands_for(graph: Forest, want: Want, piece: Piece) -> Bool {
  want.node < graph.runs.size
    and name_in(graph.label(want.node)) == piece.character
    and want.position == piece.position
}

pub spec fn stand_for(graph: Forest, wants: [Want], pieces: [Piece]) -> Bool {
  wants.size == pieces.size and every at, want in wants { stands_for(graph, want, pieces[at]) }
}

proof fn is_the_piece(graph: Forest, want: Want, piece: Piece, node: Int, spot: Spot) {
  require graph.has_graph(), stands_for(graph, want, piece), 0 <= node < graph.labels.size
  claim meaning.is_piece(table_of(graph), node, spot, piece)
    == (want.node == node and spots.fits(spot, want.position))
}

// Whether a node's radical and its stem each have their share of some pieces.
spec fn halves_take(graph: Forest, node: Int, spot: Spot, shares: Shares) -> Bool {
  graph.is_split(node)
    and meaning.has(
      table_of(graph),
      graph.radical(node),
      spots.enter(spot, graph.side(node)),
      shares.earlier,
    )
    and meaning.has(
      table_of(graph),
      graph.stem(node),
      spots.enter(spot, graph.side(node).opposite()),
      shares.last,
    )
}

proof fn halves_are_enough(graph: Forest, node: Int, spot: Spot, pieces: [Piece], shares: Shares) {
  require graph.has_graph(), shares.add_up_to(pieces), halves_take(graph, node, spot, shares)

  spec table = table_of(graph)
  claim meaning.has(table, node, spot, pieces)

  meaning.is_a_way(table, node, 1, spot, shares.earlier, Shares {
    earlier: [],
    last: shares.earlier,
  })

  meaning.is_a_way(table, node, 2, spot, pieces, shares)
}

proof fn halves_are_needed(graph: Forest, node: Int, spot: Spot, pieces: [Piece]) {
  spec table = table_of(graph)

  require graph.has_graph(), 0 <= node < graph.labels.size, not pieces.is_empty()
  require meaning.parts_have(table, node, meaning.part_count(table, node), spot, pieces)

  claim any shares: Shares {
    shares.add_up_to(pieces) and halves_take(graph, node, spot, shares)
  }

  graph.halves_are_parts(node)
  meaning.has_a_way(table, node, meaning.part_count(table, node), spot, pieces)
  prove every shares: Shares {
    if meaning.is_way(table, node, 2, spot, pieces, shares) {
      any other: Shares {
        other.add_up_to(pieces) and halves_take(graph, node, spot, other)
      }
    }
  } by {
    meaning.has_a_way(table, node, 1, spot, shares.earlier)
    prove every first: Shares {
      if meaning.is_way(table, node, 1, spot, shares.earlier, first) {
        any other: Shares {
          other.add_up_to(pieces) and halves_take(graph, node, spot, other)
        }
      }
    } by {
      both = Shares { earlier: first.last, last: shares.last }
      prove both.add_up_to(pieces) and halves_take(graph, node, spot, both)
    }
  }
}

// One piece.

pub proof fn has_one(
  graph: Forest,
  want: Want,
  piece: Piece,
  node: Int,
  spot: Spot,
  pieces: [Piece],
) {
  require graph.has_graph(),
    stands_for(graph, want, piece),
    0 <= node < graph.labels.size,
    pieces == [piece]

  spec table = table_of(graph)
  claim meaning.has(table, node, spot, pieces)
    == graph.has_piece(node, spot, want.node, want.position)

  decreases graph.strokes(node)

  (of_radical, of_stem) =
    (spots.enter(spot, graph.side(node)), spots.enter(spot, graph.side(node).opposite()))
  if graph.is_split(node) {
    has_one(graph, want, piece, graph.radical(node), of_radical, pieces)
    has_one(graph, want, piece, graph.stem(node), of_stem, pieces)
    prove every to: Spot {
      graph.has_copy(node, spot, want.node, to)
        == ((node == want.node and to == spot)
          or graph.has_copy(graph.radical(node), of_radical, want.node, to)
          or graph.has_copy(graph.stem(node), of_stem, want.node, to))
    }

    if meaning.has(table, graph.radical(node), of_radical, pieces) {
      halves_are_enough(graph, node, spot, pieces, Shares { earlier: pieces, last: [] })
    }

    if meaning.has(table, graph.stem(node), of_stem, pieces) {
      halves_are_enough(graph, node, spot, pieces, Shares { earlier: [], last: pieces })
    }
  }

  if meaning.parts_have(table, node, meaning.part_count(table, node), spot, pieces) {
    halves_are_needed(graph, node, spot, pieces)
    prove every shares: Shares {
      if shares.add_up_to(pieces) { shares.earlier == pieces or shares.last == pieces }
    } by {
      meaning.shares_are_a_permutation(shares, pieces)
    }
  }
}

// A few pieces.

// Those of the first few pieces that are in a set.
spec fn chosen(pieces: [Piece], set: Wants, count: Int) -> [Piece] {
  decreases count

  if not 0 < count <= pieces.size { return [] }
  chosen(pieces, set, count - 1)
    + if few_pieces.has(set, count - 1) { [pieces[count - 1]] } else { [] }
}

proof fn chosen_add_up(pieces: [Piece], set: Wants, some_of: Wants, count: Int) {
  require some_of & set == some_of
  claim every piece: Piece {
    chosen(pieces, set, count).count_of(piece)
      == chosen(pieces, some_of, count).count_of(piece)
        + chosen(pieces, set & ~some_of, count).count_of(piece)
  }

  decreases count

  if count > 0 { chosen_add_up(pieces, set, some_of, count - 1) }
}

proof fn chosen_few(pieces: [Piece], set: Wants, count: Int) {
  require 0 <= count <= pieces.size <= few_pieces.max_wants

  spec k = set.trailing_zeros()
  claim if count <= k {
    chosen(pieces, set, count).is_empty()
  } else {
    chosen(pieces, set, count).first() == pieces[k]
  }

  claim if count > k {
    (chosen(pieces, set, count).size == 1) == every i in k + 1..count { not few_pieces.has(set, i) }
  }

  claim if every i in 0..count { few_pieces.has(set, i) } {
    chosen(pieces, set, count) == pieces[..count]
  }

  decreases count

  if count > 0 { chosen_few(pieces, set, count - 1) }
}

proof fn set_is_enough(
  graph: Forest,
  wants: [Want],
  pieces: [Piece],
  node: Int,
  spot: Spot,
  set: Wants,
) {
  require graph.has_graph(), stand_for(graph, wants, pieces), wants.size <= few_pieces.max_wants
  require 0 <= node < graph.labels.size, few_pieces.has_set(graph, wants, node, spot, set)
  claim meaning.has(table_of(graph), node, spot, chosen(pieces, set, pieces.size))
  decreases graph.strokes(node)

  chosen_few(pieces, set, pieces.size)
  k = set.trailing_zeros()
  if not few_pieces.halves_have(graph, wants, node, spot, set) {
    prove set == few_pieces.only(k) and few_pieces.is_piece(wants, k, node, spot)
  } else if set != 0 {
    few_pieces.take_apart(graph, wants, node, spot, set)
    a = few_pieces.radical_share(graph, wants, node, spot, set)
    set_is_enough(graph, wants, pieces, graph.radical(node), spots.enter(spot, graph.side(node)), a)
    set_is_enough(
      graph,
      wants,
      pieces,
      graph.stem(node),
      spots.enter(spot, graph.side(node).opposite()),
      set & ~a,
    )
    chosen_add_up(pieces, set, a, pieces.size)
    halves_are_enough(graph, node, spot, chosen(pieces, set, pieces.size), Shares {
      earlier: chosen(pieces, a, pieces.size),
      last: chosen(pieces, set & ~a, pieces.size),
    })
  }
}

// As many of a set's first few pieces as a list has copies of.
spec fn fitting(pieces: [Piece], set: Wants, room: [Piece], count: Int) -> Wants {
  decreases count

  if not 0 < count <= min(pieces.size, few_pieces.max_wants) { return 0 }
  taken = fitting(pieces, set, room, count - 1)
  next = pieces[count - 1]
  if few_pieces.has(set, count - 1)
      and chosen(pieces, taken, count - 1).count_of(next) < room.count_of(next) {
    taken | few_pieces.only(count - 1)
  } else {
    taken
  }
}

proof fn chosen_alike(pieces: [Piece], a: Wants, b: Wants, count: Int) {
  require every k in 0..count { few_pieces.has(a, k) == few_pieces.has(b, k) }
  claim chosen(pieces, a, count) == chosen(pieces, b, count)
  decreases count

  if count > 0 { chosen_alike(pieces, a, b, count - 1) }
}

proof fn fitting_fills(pieces: [Piece], set: Wants, room: [Piece], count: Int) {
  require 0 <= count <= pieces.size <= few_pieces.max_wants

  spec taken = fitting(pieces, set, room, count)
  claim taken & set == taken, every k in count..8 { not few_pieces.has(taken, k) }
  claim every piece: Piece {
    chosen(pieces, taken, count).count_of(piece)
      == min(chosen(pieces, set, count).count_of(piece), room.count_of(piece))
  }

  decreases count

  if count > 0 {
    fitting_fills(pieces, set, room, count - 1)
    chosen_alike(pieces, taken, fitting(pieces, set, room, count - 1), count - 1)
  }
}

// A node that has some pieces has any set of the wanted ones that's among them.
proof fn set_is_needed(
  graph: Forest,
  wants: [Want],
  pieces: [Piece],
  node: Int,
  spot: Spot,
  set: Wants,
  all: [Piece],
) {
  spec table = table_of(graph)
  spec few = chosen(pieces, set, pieces.size)

  require graph.has_graph(),
    stand_for(graph, wants, pieces),
    wants.size <= few_pieces.max_wants,
    set & few_pieces.all_of(wants) == set
  require 0 <= node < graph.labels.size,
    meaning.has(table, node, spot, all),
    meaning.is_among(few, all)

  claim few_pieces.has_set(graph, wants, node, spot, set)

  decreases graph.strokes(node)

  if set == 0 { return }
  k = set.trailing_zeros()
  chosen_few(pieces, set, pieces.size)
  prove few.count_of(pieces[k]) > 0 and all.has(pieces[k])
  if not meaning.parts_have(table, node, meaning.part_count(table, node), spot, all) {
    prove all == [pieces[k]]
    prove every piece in few { piece == pieces[k] } by { prove few.count_of(piece) > 0 }
    prove set == few_pieces.only(k)
    is_the_piece(graph, wants[k], pieces[k], node, spot)
    return
  }

  halves_are_needed(graph, node, spot, all)
  graph.halves_are_parts(node)
  prove every shares: Shares {
    if shares.add_up_to(all) and halves_take(graph, node, spot, shares) {
      few_pieces.has_set(graph, wants, node, spot, set)
    }
  } by {
    a = fitting(pieces, set, shares.earlier, pieces.size)
    fitting_fills(pieces, set, shares.earlier, pieces.size)
    chosen_add_up(pieces, set, a, pieces.size)
    set_is_needed(
      graph,
      wants,
      pieces,
      graph.radical(node),
      spots.enter(spot, graph.side(node)),
      a,
      shares.earlier,
    )
    set_is_needed(
      graph,
      wants,
      pieces,
      graph.stem(node),
      spots.enter(spot, graph.side(node).opposite()),
      set & ~a,
      shares.last,
    )
    few_pieces.put_together(graph, wants, node, spot, a, set & ~a)
    prove a | (set & ~a) == set
  }
}

// A search for the last few pieces finds each node that has them all, and if those are all of the
// pieces, no others.
pub proof fn has_few(graph: Forest, wants: [Want], pieces: [Piece], first: [Piece], node: Int) {
  require graph.has_graph(),
    stand_for(graph, wants, pieces),
    wants.size <= few_pieces.max_wants,
    0 <= node < graph.labels.size
  claim if meaning.has(table_of(graph), node, 0, first + pieces) {
    few_pieces.is_match(graph, wants, node)
  }

  claim if few_pieces.is_match(graph, wants, node) { meaning.has(table_of(graph), node, 0, pieces) }

  all = few_pieces.all_of(wants)
  chosen_few(pieces, all, pieces.size)
  if few_pieces.is_match(graph, wants, node) {
    set_is_enough(graph, wants, pieces, node, 0, all)
  } else if meaning.has(table_of(graph), node, 0, first + pieces) {
    set_is_needed(graph, wants, pieces, node, 0, all, first + pieces)
  }
}

// The answer.

// The labels of the nodes that have some pieces.
pub spec fn labels_with(graph: Forest, pieces: [Piece]) -> [Label] {
  opaque

  claim result.size <= graph.labels.size
  claim every node in 0..graph.labels.size {
    if meaning.has(table_of(graph), node, 0, pieces) { result.has(graph.label(node)) }
  }

  claim every label in result {
    any node in 0..graph.labels.size {
      graph.label(node) == label and meaning.has(table_of(graph), node, 0, pieces)
    }
  }

  var labels = List<Label>()
  for node in 0..graph.labels.size {
    invariant labels.size <= node
    invariant every each in 0..node {
      if meaning.has(table_of(graph), each, 0, pieces) { labels.has(graph.label(each)) }
    }

    invariant every label in labels {
      any each in 0..node {
        graph.label(each) == label and meaning.has(table_of(graph), each, 0, pieces)
      }
    }

    if meaning.has(table_of(graph), node, 0, pieces) { labels = labels + [graph.label(node)] }
  }

  labels
}

// Whether the labels that `found` may take are just those of the nodes that have some pieces.
pub spec fn collects_just_matches(graph: Forest, pieces: [Piece], found: Best) -> Bool {
  found.is_valid() and found.right == labels_with(graph, pieces)
}

pub spec fn has_offered_all(graph: Forest, pieces: [Piece], found: Best) -> Bool {
  every node in 0..graph.labels.size {
    if meaning.has(table_of(graph), node, 0, pieces) { found.covers(graph.label(node)) }
  }
}

pub spec fn is_match_of(found: Match, label: Label, strokes: Int) -> Bool {
  name_in(label) == found.character
    and found.remaining == forest.strokes_of(label) - strokes
    and not found.in_another_form
}

// Whether some labels are the first of those that have the pieces, as `Best` returns them.
pub spec fn are_first(graph: Forest, pieces: [Piece], limit: Size?, labels: [Label]) -> Bool {
  labels.size <= (limit else labels.size)
    and best.is_rising(labels)
    and (every label in labels {
      forest.is_named(label) and labels_with(graph, pieces).has(label)
    })
    and every node in 0..graph.labels.size {
      label = graph.label(node)
      if meaning.has(table_of(graph), node, 0, pieces)
          and forest.is_named(label)
          and not labels.has(label) {
        limit == labels.size and every each in labels { each < label }
      }
    }
}

// Labels sort in the order of results.
pub proof fn labels_are_in_order(graph: Forest, a: Int, b: Int, pieces: [Piece]) {
  require graph.has_graph(), 0 <= a < graph.labels.size, 0 <= b < graph.labels.size
  require forest.is_named(graph.label(a)),
    forest.is_named(graph.label(b)),
    graph.label(a) < graph.label(b)
  claim meaning.order_at(table_of(graph), pieces, a) < meaning.order_at(table_of(graph), pieces, b)
}

// The node that a label of an answer is for.
spec fn node_with(graph: Forest, label: Label) -> Int { graph.labels.find(label) else -1 }

pub proof fn label_is_a_match(graph: Forest, pieces: [Piece], label: Label) {
  require graph.has_graph(), forest.is_named(label), labels_with(graph, pieces).has(label)

  spec node = node_with(graph, label)
  claim graph.labels.get(node) == label,
    forest.is_label(label),
    meaning.is_match(table_of(graph), pieces, node)
  claim meaning.strokes_asked(table_of(graph), pieces) <= forest.strokes_of(label)

  is_a_table(graph)
  meaning.no_stroke_counts_twice(table_of(graph), node, 0, pieces)
}

pub proof fn first_labels_answer(
  graph: Forest,
  pieces: [Piece],
  limit: Size?,
  labels: [Label],
  list: [Match],
) {
  spec table = table_of(graph)

  require graph.has_graph(), are_first(graph, pieces, limit, labels), list.size == labels.size
  require every at, found in list {
    is_match_of(found, labels[at], meaning.strokes_asked(table, pieces))
  }

  claim meaning.is_answer(table, pieces, limit, list)

  prove every at, found in list {
    node = node_with(graph, labels[at])
    graph.labels.get(node) == labels[at]
      and meaning.shows(table, pieces, node, found)
      and meaning.order_of(found) == meaning.order_at(table, pieces, node)
  } by {
    label_is_a_match(graph, pieces, labels[at])
  }

  prove every j in 0..list.size {
    every i in 0..j { meaning.order_of(list[i]) < meaning.order_of(list[j]) }
  } by {
    labels_are_in_order(graph, node_with(graph, labels[i]), node_with(graph, labels[j]), pieces)
  }

  prove every node in 0..table.size {
    every at, found in list {
      if meaning.is_match(table, pieces, node) and labels[at] < graph.label(node) {
        meaning.order_of(found) < meaning.order_at(table, pieces, node)
      }
    }
  }
}

// Whether a character's node is a tip.
pub spec fn is_tip(graph: Forest, character: Char) -> Bool {
  any node in graph.runs.size..graph.labels.size { name_in(graph.label(node)) == character }
}

// A tip is in no character but itself, and there it's in no position.
pub proof fn tip_is_alone(graph: Forest, pieces: [Piece], piece: Piece, node: Int) {
  spec table = table_of(graph)

  require graph.has_graph(),
    pieces.has(piece),
    is_tip(graph, piece.character),
    0 <= node < graph.labels.size

  claim meaning.has(table, node, 0, pieces)
    == (pieces.size == 1 and piece.position == :anywhere and table[node].name == piece.character)

  is_a_table(graph)
  prove every at, each in table {
    every half in each.parts { 0 <= half.node < graph.runs.size }
  } by {
    graph.halves_are_parts(at)
  }

  if meaning.parts_have(table, node, meaning.part_count(table, node), 0, pieces) {
    meaning.parts_have_parts(table, node, meaning.part_count(table, node), 0, pieces, piece)
  }
}
