// Two characters are alike for a request if they have as many strokes, and each of its pieces may
// be found as both or as neither. Then one can stand in for the other. Single strokes and their
// forms are like that, so millions of choices of forms may come down to one.

part proofs/stand_ins

import ./choices
import ./form_meaning { Choice, holds, is_choice }
import ./forms { Forms, can_search }
import ./graphs { Graph }
import ./meaning { Node, Shares }
import ./search { Piece }
import ./source { Strokes }
import ./spots { Spot }

pub type StandIns { by_character: Map<Char, Char> }

// Returns the character that stands in for one, which may be itself.
pub fn StandIns.of(self, character: Char) -> Char { @by_character.get(character) else character }

// Whether each character is like its stand-in.
pub spec fn StandIns.suit(self, table: [Node], forms: Forms, pieces: [Piece]) -> Bool {
  every character: Char {
    @of(@of(character)) == @of(character)
      and meaning.strokes_of(table, @of(character)) == meaning.strokes_of(table, character)
      and every piece in pieces {
        forms.allows(piece, @of(character)) == forms.allows(piece, character)
      }
  }
}

type Likeness { strokes: Strokes, is_allowed: List<Bool> }

// Of the characters that are alike, the first stands in for all.
pub fn StandIns.new(graph: Graph, forms: Forms, pieces: [Piece]) -> StandIns {
  spec table = graph.table()
  proved require can_search(graph, forms, pieces)
  claim never panics
  claim result.suit(table, forms, pieces)

  var by_character = Map<Char, Char>(), first_with = Map<Likeness, Char>()
  for character in pieces.flat_map(piece => forms.characters_for(piece)) {
    invariant every likeness, first in first_with {
      by_character.get(first) == first and likeness.is_of(table, forms, pieces, first)
    }

    invariant StandIns { by_character }.suit(table, forms, pieces)
    invariant every _, first in by_character { by_character.has(first) }

    if by_character.has(character) { continue }
    likeness = Likeness {
      strokes: graph.strokes_of(character),
      is_allowed: pieces.map(piece => forms.allows(piece, character)),
    }

    by_character[character] = first_with.get_or_insert(likeness, character)
  }

  StandIns { by_character }
}

// Whether a choice of forms has only stand-ins.
pub spec fn StandIns.make_up(self, forms: Forms, pieces: [Piece], choice: [Piece]) -> Bool {
  is_choice(forms, pieces, choice)
    and every each in choice { @of(each.character) == each.character }
}

// Returns the choices that have only stand-ins, unless there are more than some number.
pub fn StandIns.choices(self, forms: Forms, pieces: [Piece], most: u16) -> List<List<Piece>>? {
  claim never panics
  claim if result is some(all) {
    (every each in all { @make_up(forms, pieces, each) }) and every choice: Choice {
      if @make_up(forms, pieces, choice.pieces) { all.has(choice.pieces) }
    }
  }

  choices.all(forms, pieces, most, character => @of(character) == character)
}

// Returns a piece as it's looked for in a table of stand-ins, where none is exact.
pub fn StandIns.merge(self, piece: Piece) -> Piece {
  Piece { character: @of(piece.character), position: piece.position }
}
