// Finds pieces in any of their forms, by searching for one choice of forms at a time and keeping
// each character's best match. If that would take long because they're common strokes, it leaves
// them to `one_pass`.

part proofs/any_form

import ./choices
import ./costs
import ./form_meaning { Choice, accounts_for, finds, is_choice, is_way, order_of }
import ./forms { Forms }
import ./graphs { Graph }
import ./meaning { Node }
import ./nodes
import ./one_pass
import ./search { Match, Piece, UnknownPiece }

pub fn find(graph: Graph, forms: Forms, pieces: [Piece], limit: Size?) -> List<Match>
    fails UnknownPiece {
  spec table = graph.table()
  proved require forms.go_with(graph)
  claim never panics except ["deep recursion"]
  claim terminates
  claim succeeds == meaning.are_listed(table, pieces)
  claim if succeeds { form_meaning.is_answer(table, forms, pieces, limit, result) }
  claim if succeeds
      and every piece in pieces { piece.is_exact or forms.of(piece.character).is_empty() } {
    meaning.is_answer(table, pieces, limit, result)
  }

  proof graph.has_a_table()
  var matches = graph.find(pieces, limit)
  if pieces.all(piece => forms.allowed_for(piece).is_empty()) {
    proof has_one_choice(table, forms, pieces, limit, matches)
    return matches
  }

  if costs.is_one_pass_quicker(graph, forms, pieces, limit)
      and one_pass.find(graph, forms, pieces) is some(fewest) {
    if limit is not none { matches = graph.find(pieces, none) }
    as_given = Set.of(matches)
    marked = fewest.map(found => Match { ..found, in_another_form: not as_given.has(found) })
    spec all = marked
    answer = first_of(marked, limit)
    proof fewest_are_enough(table, forms, pieces, limit, fewest, matches, all, answer)
    return answer
  }

  proof starts_as_given(table, forms, pieces, limit, matches)
  others = choices.worth_trying(graph, forms, pieces)
  for at, choice in others {
    invariant every each in others[..at] { has_tried(table, pieces, limit, matches, each) }

    if choice == pieces { continue }
    list = graph.find(choice, limit)
    marked = list.map(found => Match { ..found, in_another_form: true })
    proof tries_one_more(table, forms, pieces, limit, matches, choice, list, marked)
    matches.append(marked)
  }

  spec tried = matches
  answer = first_of(matches, limit)
  proof has_tried_enough(table, forms, pieces, limit, tried, others, answer)
  answer
}

// Returns each character's first match, in order and up to a limit.
fn first_of(take matches: List<Match>, limit: Size?) -> List<Match> {
  claim never panics
  claim are_first(result, limit, old matches)

  matches.sort_by(found => {
    (found.remaining, Int(found.in_another_form), nodes.rank_of(found.character))
  })

  prove every j in 0..matches.size {
    every i in 0..j { order_of(matches[i]) <= order_of(matches[j]) }
  }

  var firsts = List<Match>(), seen = Set<Char>()
  for at, found in matches {
    invariant firsts.size <= (limit else firsts.size)
    invariant firsts.all_distinct(each => each.character), form_meaning.is_in_order(firsts)
    invariant every each in firsts { matches[..at].has(each) }
    invariant every each in firsts {
      every later in at..matches.size { order_of(each) <= order_of(matches[later]) }
    }

    invariant every character: Char {
      seen.has(character) == any each in firsts { each.character == character }
    }

    invariant every other in matches[..at] { accounts_for(firsts, none, other) }

    if limit == firsts.size {
      prove every later in at..matches.size { accounts_for(firsts, limit, matches[later]) }
      prove every other in matches { accounts_for(firsts, limit, other) }
      return firsts
    }

    if seen.has(found.character) { continue }
    seen.add(found.character)
    firsts.push(found)
  }

  firsts
}
