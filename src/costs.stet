// Guesses whether one pass over the table would be quicker than a search for each choice of forms.
// A wrong guess only costs time, since both give the same answer.

import ./choices
import ./forest/few_pieces
import ./forest/forest
import ./forms { Forms, can_search }
import ./graphs { Graph }
import ./search { Piece, UnknownPiece }

// One pass takes about as long as searches that list this much of the table between them.
const enough_percent = 200

// With fewer choices than this, a pass gains little and may lose. Where nearly every character has
// the strokes, it takes about as long as four to eight searches.
const least_choices = 8

// It's single strokes that multiply the choices that can't be ruled out. One or two leave few
// enough to search in about a tenth of a second at full size. This is cautious, and a pass may be
// quicker.
const least_strokes = 3

// Shares of the table are whole percentages, so this is the least that isn't none.
const least_percent = 1

// This many choices reach `enough_percent` from any such share, so counting more changes nothing.
const most_counted = enough_percent / least_percent

// In version 2, no character has more pieces than this, so a pass would find nothing. In version 1,
// some may, but they're taken to be too few for a pass over the whole table to pay.
const most_pieces = forest.max_strokes

pub fn is_one_pass_quicker(graph: Graph, forms: Forms, pieces: [Piece], limit: Size?) -> Bool
    fails UnknownPiece {
  proved require can_search(graph, forms, pieces)
  claim never panics except ["deep recursion"]
  claim succeeds

  count = Int(choices.count_for(forms, pieces, most_counted, _ => true))
  are_few = count <= choices.few

  // In version 2, a search for a few pieces stops early if it has a limit, but a pass never does.
  stops_at_limit = limit is not none and pieces.size <= few_pieces.max_wants
  if count < least_choices or (are_few and stops_at_limit) { return false }

  if pieces.size > most_pieces { return false }
  strokes = pieces.filter(piece => graph.strokes_of(piece.character) == 1)
  if strokes.size < least_strokes or not (are_few or are_common(graph, forms, strokes)) {
    return false
  }

  // A rare piece makes each search short. But plain strokes rule out so few of many choices that
  // this only helps if they can't be beside that piece at all.
  is_plain = not are_few and strokes.all(piece => piece.position == :anywhere)
  for piece in Set.of(pieces).keys() {
    if count * percent_with(graph, forms, piece) >= enough_percent { continue }
    if not is_plain or most_left_by(graph, forms, piece) < pieces.size - 1 { return false }
  }

  true
}

// Whether it would take as long as one pass just to list what has each piece, as `choices` does.
fn are_common(graph: Graph, forms: Forms, pieces: [Piece]) -> Bool fails UnknownPiece {
  proved require can_search(graph, forms, pieces)
  claim never panics
  claim succeeds

  var percent = 0
  for piece in pieces {
    percent += percent_with(graph, forms, piece)
    if percent >= enough_percent { return true }
  }

  false
}

// Returns roughly the percentage of the table that has a piece in any of its forms.
fn percent_with(graph: Graph, forms: Forms, piece: Piece) -> Int fails UnknownPiece {
  proved require can_search(graph, forms, [piece])
  claim never panics
  claim succeeds and 0 <= result <= 100

  var percent = 0
  for character in forms.characters_for(piece) {
    percent += graph.percent_with(character)
    if percent >= 100 { return 100 }
  }

  percent
}

// Returns the most strokes that a piece leaves in any character.
fn most_left_by(graph: Graph, forms: Forms, piece: Piece) -> Size fails UnknownPiece {
  proved require can_search(graph, forms, [piece])
  claim never panics except ["deep recursion"]
  claim succeeds

  var most: Size = 0
  for character in forms.characters_for(piece) {
    if graph.find([Piece { ..piece, character }], none).last() is some(found) {
      most = max(most, found.remaining)
    }
  }

  most
}
