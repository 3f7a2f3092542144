// Sweeps up the graph from the wanted pieces.
//
// Nodes are visited in the order of their numbers, and only if a wanted piece is somewhere in them.
// Each passes what it can supply to its parents, which come later. That's also the order of the
// results, so nothing is sorted, and the sweep stops as soon as it has enough.

import ./matcher { Matcher, State }
import ./packed { Packed }
import ./spots { Position }

// Something that the student recognizes, and where she sees it.
pub data Piece { character: Char, position: Position = :anywhere }

// `remaining` counts the character's strokes that aren't in the pieces asked for.
pub data Match { character: Char, remaining: Size }

pub data UnknownPiece { character: Char }

UnknownPiece is Shown {
  fn text(self) -> Text { "the table has no piece {@character}" }
}

// The pieces that are asked for, without repeats and in order of their nodes.
type Request { wants: List<Want>, strokes: Int }
type Want { node: Size, position: Position, copies: Size }

pub fn find(graph: Packed, pieces: [Piece], limit: Size?) -> List<Match> fails UnknownPiece {
  claim if succeeds and limit is some(most) { result.size <= most }

  request = request_for(graph, pieces)
  var matches = List<Match>()
  if limit == 0 { return matches }

  sweep(graph, request.wants, node => {
    (character, strokes) = graph.describe(node) else return true
    matches.push(Match { character, remaining: strokes - request.strokes })
    limit != matches.size
  })

  matches
}

fn request_for(graph: Packed, pieces: [Piece]) -> Request fails UnknownPiece {
  var request = Request { wants: [], strokes: 0 }
  for piece, same in pieces.group_by(piece => piece) {
    (node, strokes) = graph.find(piece.character)
      else fail UnknownPiece { character: piece.character }
    request.wants.push(Want { node, position: piece.position, copies: same.size })
    request.strokes += strokes * same.size
  }

  request.wants.sort_by(want => want.node)
  request
}

// Calls `found` with each node that has all the wanted pieces, until it returns false.
inline fn sweep(graph: Packed, wants: [Want], found: fn(Size) -> Bool) {
  var states = Matcher(wants.map(want => want.copies))
  var from_parts = List<State>.filled(graph.node_count(), matcher.empty)

  // A bit for each node that's still to be visited.
  var due = List.filled(graph.node_count().ceil_div(64), u64(0))
  for want in wants { mark(edit due, want.node) }
  if wants.is_empty() {
    for node in 0..graph.node_count() { mark(edit due, node) }
  }

  var next_want = 0
  for word in 0..due.size {
    while due[word] != 0 {
      node = 64 * word + due[word].trailing_zeros()
      due[word] &= due[word] - 1

      var state = from_parts[node]
      while next_want < wants.size and wants[next_want].node == node {
        state = states.or_whole(state, next_want, wants[next_want].position)
        next_want += 1
      }

      if states.is_match(state) and not found(node) { return }
      graph.each_parent(node, (parent, side) => {
        from_parts[parent] = states.add_part(from_parts[parent], state, side)
        mark(edit due, parent)
      })
    }
  }
}

fn mark(edit bits: [u64], node: Size) { bits[node / 64] |= u64(1) << (node % 64) }
