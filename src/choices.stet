// A choice is a request with each piece put in one of its forms, or left as it is. This works out
// which choices a search has to try.
//
// Twelve pieces with three other forms each make 16 million. So when there are many, they're built
// up a piece at a time, and one is dropped as soon as no character that has its first pieces could
// do better by it than by a choice that's been kept.

import ./forms { Forms }
import ./graphs { Graph }
import ./search { Match, Piece, UnknownPiece }

// Up to this many, it's quicker to try them all than to rule any out.
const few = 64

// Returns some choices, among which is one that leaves fewest strokes for each character.
pub fn worth_trying(graph: Graph, forms: Forms, pieces: [Piece]) -> List<List<Piece>>
    fails UnknownPiece {
  if are_few(forms, pieces) { return all(forms, pieces) }

  var hunt = Hunt { most_from: bounds(graph, forms, pieces) }
  hunt.complete(graph, forms, pieces, [])
  take hunt.kept
}

fn are_few(forms: Forms, pieces: [Piece]) -> Bool {
  var count = 1
  for piece in pieces {
    count *= 1 + forms.allowed_for(piece).size
    if count > few { return false }
  }

  true
}

fn all(forms: Forms, pieces: [Piece]) -> List<List<Piece>> {
  var choices: List<List<Piece>> = [copy pieces]
  for at, piece in pieces {
    count = choices.size
    for form in forms.allowed_for(piece) {
      for earlier in 0..count {
        var choice = copy choices[earlier]
        choice[at].character = form
        choices.push(choice)
      }
    }
  }

  choices
}

// Returns a piece as itself and in each of its forms. Those with the most strokes come first, since
// they make the best matches.
fn options_for(graph: Graph, forms: Forms, piece: Piece) -> List<Piece> {
  var options = forms.allowed_for(piece).map(character => Piece { ..piece, character })
  options.insert(0, piece)
  options.sort_by_int(option => -graph.strokes_of(option.character))
  options
}

// The most strokes that some pieces could take from each character. One that's left out can't have
// them. It's a bound, since it supposes that they never compete for a copy.
type Bound = Map<Char, Int>

// Returns a bound for the pieces from each one on.
fn bounds(graph: Graph, forms: Forms, pieces: [Piece]) -> List<Bound> fails UnknownPiece {
  var most_from = List.filled(pieces.size, Bound())
  for at, piece in reverse pieces {
    later_count = pieces.size - at - 1
    var most = Bound()
    for option in options_for(graph, forms, piece) {
      strokes = graph.strokes_of(option.character)
      for found in graph.find([option], none) {
        later = if later_count == 0 {
          0
        } else {
          most_from[at + 1].get(found.character) else continue
        }

        if found.remaining < later_count { continue }  // Each of those takes a stroke or more.
        total = strokes + min(later, found.remaining)
        most[found.character] = max(most.get(found.character) else 0, total)
      }
    }

    if most.is_empty() { break }
    most_from[at] = most
  }

  most_from
}

type Hunt {
  most_from: List<Bound>,
  kept: List<List<Piece>> = [],
  fewest: Map<Char, Size> = Map(),  // the strokes that each character's best choice so far leaves

  // The starts that have been completed. They're sorted, since pieces that share forms lead to the
  // same start in many orders.
  done: Set<List<Piece>> = Set(),
}

// Keeps each choice that begins with `start` and is the best so far for some character.
// allow(deep-input): it only goes a level deeper if some character has a copy of each piece so far
fn Hunt.complete(edit self, graph: Graph, forms: Forms, pieces: [Piece], start: [Piece])
    fails UnknownPiece {
  claim terminates
  decreases pieces.size - start.size

  sorted = start.sorted_by(piece => (piece.character, Int(piece.position)))
  if @done.has(sorted) { return }

  var matches = graph.find(start, none)
  if start.size == pieces.size {
    @offer(start, matches)
  } else {
    for option in options_for(graph, forms, pieces[start.size]) {
      matches.retain(found => @could_improve(found, start.size))
      if matches.is_empty() { break }
      @complete(graph, forms, pieces, start + [option])
    }
  }

  @done.add(sorted)
}

// Whether a match for the first few pieces could lead to its character's best choice so far.
fn Hunt.could_improve(self, found: Match, count: Size) -> Bool {
  most = @most_from[count].get(found.character) else return false
  @is_best(found.character, max(found.remaining - most, 0))
}

fn Hunt.is_best(self, character: Char, remaining: Int) -> Bool {
  remaining < (@fewest.get(character) else return true)
}

fn Hunt.offer(edit self, choice: [Piece], matches: [Match]) {
  better = matches.filter(found => @is_best(found.character, found.remaining))
  if better.is_empty() { return }
  @kept.push(copy choice)
  for found in better { @fewest[found.character] = found.remaining }
}
