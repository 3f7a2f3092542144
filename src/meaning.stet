// What a search for exact pieces should return, in the words of NOTES.md. Both versions are
// proved against this, and none of it is compiled.

part proofs/meaning

import ./layout { Side }
import ./nodes
import ./search { Match, Piece }
import ./spots { Spot }

// A character, or else a group or a circled number, which has no name. A table is a list of these.
pub spec data Node { name: Char?, strokes: Int, parts: List<Part> }

pub spec data Part { node: Int, side: Side }

// No character has two nodes, and a node's parts are smaller than it and add up to its strokes.
pub spec fn is_table(table: [Node]) -> Bool {
  (every j in 0..table.size {
    every i in 0..j { table[j].name is none or table[i].name != table[j].name }
  })
    and every at, node in table {
      node.strokes > 0
        and (every each in node.parts { is_smaller(table, each.node, at) })
        and (node.parts.is_empty() or node.strokes == strokes_in(table, node.parts))
    }
}

pub spec fn is_smaller(table: [Node], a: Int, b: Int) -> Bool {
  0 <= a < table.size
    and 0 <= b < table.size
    and table[a].strokes > 0
    and (table[a].strokes, a) < (table[b].strokes, b)
}

pub spec fn strokes_at(table: [Node], at: Int) -> Int { table.get(at)?.strokes else 0 }

pub spec fn strokes_in(table: [Node], parts: [Part]) -> Int {
  parts.sum(each => strokes_at(table, each.node))
}

// Whether a node in some spot has a separate copy of each piece, in its position. Either it is the
// only piece, or the pieces can be shared out among its parts.
pub spec fn has(table: [Node], at: Int, spot: Spot, pieces: [Piece]) -> Bool {
  decreases (max(strokes_at(table, at), 0), max(at, 0), part_count(table, at) + 1)

  (pieces.size == 1 and is_piece(table, at, spot, pieces[0]))
    or parts_have(table, at, part_count(table, at), spot, pieces)
}

pub spec fn is_piece(table: [Node], at: Int, spot: Spot, piece: Piece) -> Bool {
  0 <= at < table.size and table[at].name == piece.character and spots.fits(spot, piece.position)
}

pub spec fn part_count(table: [Node], at: Int) -> Int {
  if 0 <= at < table.size { table[at].parts.size } else { 0 }
}

// Whether the pieces can be shared out among a node's first few parts.
pub spec fn parts_have(table: [Node], at: Int, count: Int, spot: Spot, pieces: [Piece]) -> Bool {
  opaque

  claim result or not pieces.is_empty()
  decreases (max(strokes_at(table, at), 0), max(at, 0), max(count, 0))

  if pieces.is_empty() { return true }
  if not 0 < count <= part_count(table, at) { return false }
  last = table[at].parts[count - 1]
  is_smaller(table, last.node, at) and any shares in ways_to_share(pieces) {
    parts_have(table, at, count - 1, spot, shares.earlier)
      and has(table, last.node, spots.enter(spot, last.side), shares.last)
  }
}

pub spec data Shares { earlier: List<Piece>, last: List<Piece> }

pub spec fn Shares.add_up_to(self, pieces: [Piece]) -> Bool {
  every piece: Piece {
    @earlier.count_of(piece) + @last.count_of(piece) == pieces.count_of(piece)
  }
}

spec fn ways_to_share(pieces: [Piece]) -> [Shares] {
  opaque

  lists = lists_from(pieces, pieces.size)
  lists
    .flat_map(earlier => lists.map(last => Shares { earlier, last }))
    .filter(shares => shares.add_up_to(pieces))
}

// Each list of some of the pieces, up to a size.
spec fn lists_from(pieces: [Piece], size: Int) -> [List<Piece>] {
  decreases size

  if size <= 0 { return [[]] }
  lists_from(pieces, size - 1).flat_map(rest => [rest] + pieces.map(first => [first] + rest))
}

pub spec fn is_listed(table: [Node], character: Char) -> Bool {
  any node in table { node.name == character }
}

pub spec fn are_listed(table: [Node], pieces: [Piece]) -> Bool {
  every piece in pieces { is_listed(table, piece.character) }
}

pub spec fn strokes_of(table: [Node], character: Char) -> Int {
  opaque

  table.first_where(node => node.name == character)?.strokes else 0
}

pub spec fn strokes_asked(table: [Node], pieces: [Piece]) -> Int {
  pieces.sum(piece => strokes_of(table, piece.character))
}

// Whether a node is a character that has the pieces.
pub spec fn is_match(table: [Node], pieces: [Piece], at: Int) -> Bool {
  0 <= at < table.size
    and table[at].name is not none
    and has(table, at, spots.whole_character, pieces)
}

pub spec fn shows(table: [Node], pieces: [Piece], at: Int, found: Match) -> Bool {
  is_match(table, pieces, at)
    and table[at].name == found.character
    and found.remaining == table[at].strokes - strokes_asked(table, pieces)
    and not found.in_another_form
}

// The fewest strokes left come first, and ties go by rank.
pub spec fn order_of(found: Match) -> (Int, Int) {
  (found.remaining, nodes.rank_of(found.character))
}

pub spec fn order_at(table: [Node], pieces: [Piece], at: Int) -> (Int, Int) {
  name = table.get(at)?.name else return (0, 0)
  (table[at].strokes - strokes_asked(table, pieces), nodes.rank_of(name))
}

// Rules 2 and 3: each character that's shown has separate copies of the pieces, where they were
// asked for, and the rest of its strokes are counted.
pub spec fn has_only_matches(table: [Node], pieces: [Piece], list: [Match]) -> Bool {
  every found in list {
    any at in 0..table.size { shows(table, pieces, at, found) }
  }
}

// Rule 4.
pub spec fn is_in_order(list: [Match]) -> Bool {
  every j in 0..list.size {
    every i in 0..j { order_of(list[i]) < order_of(list[j]) }
  }
}

// Rule 1: a match is only left out of a list that has reached its limit, and comes after all of it.
pub spec fn misses_none(table: [Node], pieces: [Piece], limit: Size?, list: [Match]) -> Bool {
  every at in 0..table.size {
    if is_match(table, pieces, at) {
      (any found in list { shows(table, pieces, at, found) })
        or (limit == list.size
          and every found in list { order_of(found) < order_at(table, pieces, at) })
    }
  }
}

pub spec fn is_answer(table: [Node], pieces: [Piece], limit: Size?, list: [Match]) -> Bool {
  list.size <= (limit else list.size)
    and has_only_matches(table, pieces, list)
    and is_in_order(list)
    and misses_none(table, pieces, limit, list)
}
