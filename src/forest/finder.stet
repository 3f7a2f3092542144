// Answers a request from a forest, just as `search.find` does from the general form.

import ../nodes
import ../search { Match, Piece, UnknownPiece }
import ./best { Best }
import ./few_pieces { Want }
import ./forest { Forest, Label }
import ./many_pieces
import ./one_piece

pub fn find(graph: Forest, pieces: [Piece], limit: Size?) -> List<Match> fails UnknownPiece {
  proved require graph.is_sound()
  tested claim if succeeds and limit is some(most) { result.size <= most }

  var wants = List<Want>(), strokes = 0
  for piece in pieces {
    if graph.find_part(piece.character) is some(node) {
      wants.push(Want { node, position: piece.position })
      strokes += forest.strokes_of(graph.labels[node])
    } else if not graph.has_tip(piece.character) {
      fail UnknownPiece { character: piece.character }
    }
  }

  if limit == 0 or strokes > forest.max_strokes { return [] }

  // A tip is in no character but itself.
  if wants.size < pieces.size {
    [Piece { character, position: :anywhere }] = pieces else return []
    return [Match { character, remaining: 0 }]
  }

  var found = Best(limit, proof_only(graph.labels))
  match wants.size {
    0 => find_all(graph, edit found)
    1 => one_piece.find(graph, wants[0].node, wants[0].position, edit found)
    2..=few_pieces.max_wants => few_pieces.find(graph, wants, edit found)
    else => many_pieces.find(graph, wants, edit found)
  }

  matches_of(found.sorted(), u32(strokes))
}

simd fn matches_of(labels: [Label], strokes: u32) -> List<Match> {
  labels.map(label => Match {
    character: forest.name_of(label),
    remaining: forest.strokes_of(label) - strokes,
  })
}

fn find_all(graph: Forest, edit found: Best) {
  found.offer_sorted(graph.labels[..graph.whole_count], best.all_sides)
  for radical in graph.radicals {
    for list in [radical.parts, radical.tips] {
      found.offer_sorted(graph.labels[list.start..list.end], best.all_sides)
    }
  }
}
