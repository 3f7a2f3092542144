// Finds pieces in any of their forms, by searching for one choice of forms at a time and keeping
// each character's best match.

import ./choices
import ./forms { Forms }
import ./graphs { Graph }
import ./nodes
import ./search { Match, Piece, UnknownPiece }

pub fn find(graph: Graph, forms: Forms, pieces: [Piece], limit: Size?) -> List<Match>
    fails UnknownPiece {
  var matches = graph.find(pieces, limit)
  if pieces.all(piece => forms.allowed_for(piece).is_empty()) { return matches }

  // A match that the limit cuts from one choice's list would be cut from the whole answer too.
  for choice in choices.worth_trying(graph, forms, pieces) {
    if choice == pieces { continue }
    matches.append(graph.find(choice, limit).map(found => Match { ..found, in_another_form: true }))
  }

  first_of(matches, limit)
}

// Returns each character's first match, in order and up to a limit.
fn first_of(take matches: List<Match>, limit: Size?) -> List<Match> {
  matches.sort_by(found => {
    (found.remaining, found.in_another_form, nodes.rank_of(found.character))
  })

  var firsts = List<Match>(), seen = Set<Char>()
  for found in matches {
    if limit == firsts.size { break }
    if seen.has(found.character) { continue }
    seen.add(found.character)
    firsts.push(found)
  }

  firsts
}
