// What follows from the meaning of a search, whichever version answers it.

part of meaning

// Whether one list has as many copies of each piece as another, in any order.
pub spec fn is_among(few: [Piece], all: [Piece]) -> Bool {
  every piece: Piece { few.count_of(piece) <= all.count_of(piece) }
}

// Some way of sharing out the pieces, if there is one.
pub spec fn is_way(
  table: [Node],
  at: Int,
  count: Int,
  spot: Spot,
  pieces: [Piece],
  shares: Shares,
) -> Bool {
  if not 0 < count <= part_count(table, at) { return false }
  last = table[at].parts[count - 1]
  is_smaller(table, last.node, at)
    and shares.add_up_to(pieces)
    and parts_have(table, at, count - 1, spot, shares.earlier)
    and has(table, last.node, spots.enter(spot, last.side), shares.last)
}

pub proof fn has_a_way(table: [Node], at: Int, count: Int, spot: Spot, pieces: [Piece]) {
  claim parts_have(table, at, count, spot, pieces)
    == (pieces.is_empty() or any shares: Shares { is_way(table, at, count, spot, pieces, shares) })

  prove every shares: Shares {
    ways_to_share(pieces).has(shares) == shares.add_up_to(pieces)
  } by {
    no_way_is_left_out(pieces, shares)
  }
}

proof fn no_way_is_left_out(pieces: [Piece], shares: Shares) {
  claim ways_to_share(pieces).has(shares) == shares.add_up_to(pieces)

  if shares.add_up_to(pieces) {
    shares_are_a_permutation(shares, pieces)
    no_list_is_left_out(pieces, pieces.size, shares.earlier)
    no_list_is_left_out(pieces, pieces.size, shares.last)
    lists = lists_from(pieces, pieces.size)
    prove lists.map(last => Shares { earlier: shares.earlier, last }).has(shares)
    prove lists.flat_map(earlier => lists.map(last => Shares { earlier, last })).has(shares)
  }
}

proof fn no_list_is_left_out(pieces: [Piece], size: Int, list: [Piece]) {
  require list.size <= size, every piece in list { pieces.has(piece) }
  claim lists_from(pieces, size).has(list)
  decreases size

  if size > 0 {
    rest = if list.is_empty() { list } else { list[1..] }
    no_list_is_left_out(pieces, size - 1, rest)
    prove list.is_empty() or list == [list[0]] + rest
    prove ([rest] + pieces.map(first => [first] + rest)).has(list)
  }
}

pub proof fn is_a_way(
  table: [Node],
  at: Int,
  count: Int,
  spot: Spot,
  pieces: [Piece],
  shares: Shares,
) {
  require is_way(table, at, count, spot, pieces, shares)
  claim parts_have(table, at, count, spot, pieces)

  has_a_way(table, at, count, spot, pieces)
}

pub proof fn shares_are_a_permutation(shares: Shares, pieces: [Piece]) {
  require shares.add_up_to(pieces)
  claim is_permutation(shares.earlier + shares.last, pieces),
    shares.earlier.size + shares.last.size == pieces.size
}

pub proof fn has_its_strokes(table: [Node], at: Int) {
  require is_table(table), 0 <= at < table.size
  claim if table[at].name is some(name) { strokes_of(table, name) == table[at].strokes }
}

// Rule 3: no stroke counts twice, so a node has as many as all of its pieces.
pub proof fn no_stroke_counts_twice(table: [Node], at: Int, spot: Spot, pieces: [Piece]) {
  require is_table(table), 0 <= at < table.size, has(table, at, spot, pieces)
  claim strokes_asked(table, pieces) <= table[at].strokes
  decreases (table[at].strokes, at, part_count(table, at) + 1)

  if parts_have(table, at, part_count(table, at), spot, pieces) {
    parts_have_strokes(table, at, part_count(table, at), spot, pieces)
  }
}

proof fn parts_have_strokes(table: [Node], at: Int, count: Int, spot: Spot, pieces: [Piece]) {
  require is_table(table),
    0 <= at < table.size,
    0 <= count <= part_count(table, at),
    parts_have(table, at, count, spot, pieces)
  claim strokes_asked(table, pieces) <= strokes_in(table, table[at].parts[..count])
  decreases (table[at].strokes, at, count)

  has_a_way(table, at, count, spot, pieces)
  prove every shares: Shares {
    if is_way(table, at, count, spot, pieces, shares) {
      strokes_asked(table, pieces) <= strokes_in(table, table[at].parts[..count])
    }
  } by {
    last = table[at].parts[count - 1]
    parts_have_strokes(table, at, count - 1, spot, shares.earlier)
    no_stroke_counts_twice(table, last.node, spots.enter(spot, last.side), shares.last)
    shares_are_a_permutation(shares, pieces)
  }
}

// Whether a character is a part of anything.
pub spec fn is_a_part(table: [Node], character: Char) -> Bool {
  opaque

  any node in table {
    any each in node.parts { table.get(each.node)?.name == character }
  }
}

pub proof fn parts_have_parts(
  table: [Node],
  at: Int,
  count: Int,
  spot: Spot,
  pieces: [Piece],
  piece: Piece,
) {
  require parts_have(table, at, count, spot, pieces), pieces.has(piece)
  claim is_a_part(table, piece.character)
  decreases (max(strokes_at(table, at), 0), max(at, 0), max(count, 0))

  prove every shares: Shares {
    if is_way(table, at, count, spot, pieces, shares) { is_a_part(table, piece.character) }
  } by {
    last = table[at].parts[count - 1]
    inner = spots.enter(spot, last.side)
    if shares.earlier.has(piece) {
      parts_have_parts(table, at, count - 1, spot, shares.earlier, piece)
    } else if parts_have(table, last.node, part_count(table, last.node), inner, shares.last) {
      parts_have_parts(table, last.node, part_count(table, last.node), inner, shares.last, piece)
    }
  }
}
