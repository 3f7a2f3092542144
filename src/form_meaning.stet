// What a search should return when pieces have other forms: what the student would find by trying
// every form of each piece herself. It builds on `meaning`, and none of it is compiled.

part proofs/form_meaning

import ./forms { Forms }
import ./meaning { Node, Shares }
import ./nodes
import ./search { Match, Piece }
import ./spots { Spot }

// Whether an option is a piece itself, or else one of its own forms in the same position.
pub spec fn is_option(forms: Forms, piece: Piece, option: Piece) -> Bool {
  option.position == piece.position
    and option.is_exact == piece.is_exact
    and (option.character == piece.character
      or (not piece.is_exact and forms.gives(piece.character, option.character)))
}

// Whether a choice has an option for each piece.
pub spec fn is_choice(forms: Forms, pieces: [Piece], choice: [Piece]) -> Bool {
  choice.size == pieces.size and every at, option in choice { is_option(forms, pieces[at], option) }
}

pub spec data Choice { pieces: List<Piece> }

// Whether a character has a separate copy of each of some pieces, as itself and in its position.
pub spec fn holds(table: [Node], character: Char, pieces: [Piece]) -> Bool {
  opaque

  any at, node in table {
    node.name == character and meaning.has(table, at, spots.whole_character, pieces)
  }
}

pub spec fn strokes_left(table: [Node], character: Char, pieces: [Piece]) -> Int {
  meaning.strokes_of(table, character) - meaning.strokes_asked(table, pieces)
}

// Whether a search for exact pieces finds a character, with that many strokes left.
pub spec fn finds(table: [Node], pieces: [Piece], found: Match) -> Bool {
  holds(table, found.character, pieces)
    and found.remaining == strokes_left(table, found.character, pieces)
}

// Whether some choice of forms gives a match. A character may have several, of which one is shown.
pub spec fn is_way(table: [Node], forms: Forms, pieces: [Piece], found: Match) -> Bool {
  any choice: Choice {
    is_choice(forms, pieces, choice.pieces)
      and finds(table, choice.pieces, found)
      and found.in_another_form == (choice.pieces != pieces)
  }
}

// The fewest strokes left come first, then those that needed no other form, and ties go by rank.
pub spec fn order_of(found: Match) -> (Int, Int, Int) {
  (found.remaining, Int(found.in_another_form), nodes.rank_of(found.character))
}

pub spec fn is_in_order(list: [Match]) -> Bool {
  every j in 0..list.size {
    every i in 0..j { order_of(list[i]) < order_of(list[j]) }
  }
}

// Whether a list has a match or a better one for its character, or is full of ones that come first.
pub spec fn accounts_for(list: [Match], limit: Size?, other: Match) -> Bool {
  (any found in list {
    found.character == other.character and order_of(found) <= order_of(other)
  }) or (limit == list.size and every found in list { order_of(found) < order_of(other) })
}

// Rules 1 to 4, and 8. A character is listed once and each way of finding it is accounted for, so
// the way that's shown is its best.
pub spec fn is_answer(
  table: [Node],
  forms: Forms,
  pieces: [Piece],
  limit: Size?,
  list: [Match],
) -> Bool {
  list.size <= (limit else list.size)
    and (every found in list { is_way(table, forms, pieces, found) })
    and list.all_distinct(found => found.character)
    and is_in_order(list)
    and every other: Match {
      if is_way(table, forms, pieces, other) { accounts_for(list, limit, other) }
    }
}
