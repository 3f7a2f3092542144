// Answers a request in version 2, just as `sweep.find` does in version 1.

import ../meaning
import ../nodes
import ../search { Match, Piece, UnknownPiece }
import ./best { Best }
import ./few_pieces { Want }
import ./forest { Forest, Label }
import ./many_pieces
import ./one_piece
import ./tables { table_of }

pub fn find(graph: Forest, pieces: [Piece], limit: Size?) -> List<Match> fails UnknownPiece {
  spec table = table_of(graph)
  proved require graph.is_sound()
  claim never panics except ["deep recursion"]
  claim terminates
  claim if succeeds and limit is some(most) { result.size <= most }
  claim if succeeds { meaning.is_answer(table, pieces, limit, result) }
  claim succeeds == every piece in pieces { meaning.is_listed(table, piece.character) }

  proof tables.is_a_table(graph)
  (wants, strokes) = look_up(graph, pieces)
  if limit == 0 { return [] }
  if wants.size < pieces.size { return find_tip(graph, pieces, limit) }
  if strokes > forest.max_strokes {
    prove every node in 0..table.size { not meaning.has(table, node, 0, pieces) } by {
      meaning.no_stroke_counts_twice(table, node, 0, pieces)
    }

    return []
  }

  var found = Best(limit, proof_only(tables.labels_with(graph, pieces)))
  offer_matches(graph, pieces, wants, edit found)
  labels = found.sorted()
  prove every label in labels {
    forest.is_label(label) and forest.strokes_of(label) >= strokes
  } by {
    tables.label_is_a_match(graph, pieces, label)
  }

  matches = matches_of(labels, u32(strokes))
  proof tables.first_labels_answer(graph, pieces, limit, labels, matches)
  matches
}

// Returns the pieces that are parts, and their strokes.
inline fn look_up(graph: Forest, pieces: [Piece]) -> (List<Want>, Size) fails UnknownPiece {
  spec table = table_of(graph)
  proved require graph.is_sound()
  claim never panics
  claim succeeds == every piece in pieces { meaning.is_listed(table, piece.character) }
  claim if succeeds and result.0.size < pieces.size {
    any piece in pieces { tables.is_tip(graph, piece.character) }
  }

  claim if succeeds and result.0.size >= pieces.size {
    tables.stand_for(graph, result.0, pieces) and result.1 == meaning.strokes_asked(table, pieces)
  }

  proof tables.is_a_table(graph)
  var wants = List<Want>(), strokes: Size = 0
  for at, piece in pieces {
    invariant every each in pieces[..at] { meaning.is_listed(table, each.character) }
    invariant if wants.size < at {
      any each in pieces { tables.is_tip(graph, each.character) }
    } else {
      tables.stand_for(graph, wants, pieces[..at])
        and strokes == meaning.strokes_asked(table, pieces[..at])
    }

    if graph.find_part(piece.character) is some(node) {
      proof meaning.has_its_strokes(table, node)
      wants.push(Want { node, position: piece.position })
      strokes += forest.strokes_of(graph.labels[node])
    } else if not graph.has_tip(piece.character) {
      fail UnknownPiece { character: piece.character }
    }
  }

  (wants, strokes)
}

// A tip is in no character but itself.
fn find_tip(graph: Forest, pieces: [Piece], limit: Size?) -> List<Match> {
  spec table = table_of(graph)
  proved require graph.has_graph(),
    limit != 0,
    any piece in pieces { tables.is_tip(graph, piece.character) }
  claim meaning.is_answer(table, pieces, limit, result)

  spec tip = pieces.first_where(piece => tables.is_tip(graph, piece.character)) else pieces[0]
  proof tables.is_a_table(graph)
  prove every node, each in table {
    meaning.has(table, node, 0, pieces)
      == (pieces.size == 1 and tip.position == :anywhere and each.name == tip.character)
  } by {
    tables.tip_is_alone(graph, pieces, tip, node)
  }

  [Piece { character, position: :anywhere, .. }] = pieces else return []
  prove every node, each in table {
    if each.name == character {
      meaning.shows(table, pieces, node, Match { character, remaining: 0 })
    }
  } by {
    meaning.has_its_strokes(table, node)
  }

  prove every node in 0..graph.labels.size { table[node].name == tables.name_in(graph.label(node)) }
  [Match { character, remaining: 0 }]
}

inline fn offer_matches(graph: Forest, pieces: [Piece], wants: [Want], edit found: Best) {
  spec table = table_of(graph)
  proved require graph.is_sound(),
    tables.stand_for(graph, wants, pieces),
    tables.collects_just_matches(graph, pieces, found)
  claim never panics except ["deep recursion"]
  claim found.follows(old found), tables.has_offered_all(graph, pieces, found)

  match wants.size {
    0 => find_all(graph, edit found)
    1 => {
      prove every node in 0..table.size {
        meaning.has(table, node, 0, pieces)
          == graph.has_piece(node, 0, wants[0].node, wants[0].position)
      } by {
        tables.has_one(graph, wants[0], pieces[0], node, 0, pieces)
      }

      one_piece.find(graph, wants[0].node, wants[0].position, edit found)
    }
    2..=few_pieces.max_wants => {
      prove every node in 0..table.size {
        meaning.has(table, node, 0, pieces) == few_pieces.is_match(graph, wants, node)
      } by {
        tables.has_few(graph, wants, pieces, [], node)
      }

      few_pieces.find(graph, wants, edit found)
    }
    else => many_pieces.find(graph, pieces, wants, edit found)
  }
}

simd fn matches_of(labels: [Label], strokes: u32) -> List<Match> {
  proved require every label in labels {
    forest.is_label(label) and forest.is_named(label) and forest.strokes_of(label) >= strokes
  }

  claim never panics
  claim result.size == labels.size,
    every at, found in result { tables.is_match_of(found, labels[at], strokes) }

  labels.map(label => Match {
    character: forest.name_of(label),
    remaining: forest.strokes_of(label) - strokes,
  })
}

fn find_all(graph: Forest, edit found: Best) {
  proved require graph.has_graph(),
    found.is_valid(),
    every label in graph.labels { found.may_take(label) }
  claim never panics
  claim found.follows(old found), every label in graph.labels { found.covers(label) }

  offer_list(graph, 0, graph.whole_count, edit found)
  for at, radical in graph.radicals {
    invariant every node in 0..forest.parts_end(graph.radicals, at, graph.whole_count) {
      found.covers(graph.labels[node])
    }

    invariant every node in graph.runs.size..forest.tips_end(graph.radicals, at, graph.runs.size) {
      found.covers(graph.labels[node])
    }

    offer_list(graph, radical.parts.start, radical.parts.end, edit found)
    offer_list(graph, radical.tips.start, radical.tips.end, edit found)
  }
}

fn offer_list(graph: Forest, start: Size, end: Size, edit found: Best) {
  proved require graph.has_graph(),
    found.is_valid(),
    every label in graph.labels { found.may_take(label) }
  proved require start <= end, forest.is_in_order(graph.labels, start, end)
  claim never panics
  claim found.follows(old found), every node in start..end { found.covers(graph.labels[node]) }

  found.offer_sorted(graph.labels[start..end], best.all_sides)
}
