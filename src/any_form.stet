// Finds pieces in any of their forms. There are two ways, which give the same answer, and `costs`
// chooses between them. The usual one searches for one choice of forms at a time. The other makes
// one pass over the table, which is quicker if the pieces are common strokes.

part proofs/any_form

import ./choices
import ./costs
import ./form_meaning { Choice, accounts_for, finds, is_choice, is_way, order_of }
import ./forms { Forms, can_search }
import ./graphs { Graph }
import ./meaning { Node }
import ./nodes
import ./one_pass
import ./search { Match, Piece, UnknownPiece }

pub fn find(graph: Graph, forms: Forms, pieces: [Piece], limit: Size?) -> List<Match>
    fails UnknownPiece {
  spec table = graph.table()
  proved require forms.go_with(graph)
  claim never panics except ["deep recursion"]
  claim terminates
  claim succeeds == meaning.are_listed(table, pieces)
  claim if succeeds { form_meaning.is_answer(table, forms, pieces, limit, result) }
  claim if succeeds
      and every piece in pieces { piece.is_exact or forms.of(piece.character).is_empty() } {
    meaning.is_answer(table, pieces, limit, result)
  }

  proof graph.has_a_table()
  as_given = graph.find(pieces, limit)
  if pieces.all(piece => forms.allowed_for(piece).is_empty()) {
    proof has_one_choice(table, forms, pieces, limit, as_given)
    return as_given
  }

  if costs.is_one_pass_quicker(graph, forms, pieces, limit)
      and find_in_one_pass(graph, forms, pieces, limit, as_given) is some(answer) {
    return answer
  }

  find_by_choices(graph, forms, pieces, limit, as_given)
}

// Searches for each choice that's worth trying, and keeps each character's best match. `matches`
// starts as the answer for the pieces as themselves.
fn find_by_choices(
  graph: Graph,
  forms: Forms,
  pieces: [Piece],
  limit: Size?,
  take matches: List<Match>,
) -> List<Match> fails UnknownPiece {
  spec table = graph.table()
  proved require can_search(graph, forms, pieces), meaning.is_answer(table, pieces, limit, matches)
  claim never panics except ["deep recursion"]
  claim terminates
  claim succeeds and form_meaning.is_answer(table, forms, pieces, limit, result)

  proof graph.has_a_table()
  proof starts_as_given(table, forms, pieces, limit, matches)
  others = choices.worth_trying(graph, forms, pieces)
  for at, choice in others {
    invariant every each in others[..at] { has_tried(table, pieces, limit, matches, each) }

    if choice == pieces { continue }
    list = graph.find(choice, limit)
    marked = list.map(found => Match { ..found, in_another_form: true })
    proof tries_one_more(table, forms, pieces, limit, matches, choice, list, marked)
    matches.append(marked)
  }

  spec tried = matches
  answer = first_of(matches, limit)
  proof has_tried_enough(table, forms, pieces, limit, tried, others, answer)
  answer
}

// Marks and orders what `one_pass` finds, or returns none if that gives up. `as_given` is the
// answer for the pieces as themselves.
fn find_in_one_pass(
  graph: Graph,
  forms: Forms,
  pieces: [Piece],
  limit: Size?,
  as_given: [Match],
) -> List<Match>? fails UnknownPiece {
  spec table = graph.table()
  proved require can_search(graph, forms, pieces), meaning.is_answer(table, pieces, limit, as_given)
  claim never panics except ["deep recursion"]
  claim terminates
  claim succeeds
    and if result is some(answer) { form_meaning.is_answer(table, forms, pieces, limit, answer) }

  proof graph.has_a_table()
  fewest = try one_pass.find(graph, forms, pieces)

  // Marking every match takes the whole answer, which a limit may have cut short.
  all_as_given = if limit is none { as_given } else { graph.find(pieces, none)[..] }
  unchanged = Set.of(all_as_given)
  marked = fewest.map(found => Match { ..found, in_another_form: not unchanged.has(found) })
  spec all = marked
  answer = first_of(marked, limit)
  proof fewest_are_enough(table, forms, pieces, limit, fewest, all_as_given, all, answer)
  answer
}

// Returns each character's first match, in order and up to a limit.
fn first_of(take matches: List<Match>, limit: Size?) -> List<Match> {
  claim never panics
  claim are_first(result, limit, old matches)

  matches.sort_by(found => {
    (found.remaining, Int(found.in_another_form), nodes.rank_of(found.character))
  })

  prove every j in 0..matches.size {
    every i in 0..j { order_of(matches[i]) <= order_of(matches[j]) }
  }

  var firsts = List<Match>(), seen = Set<Char>()
  for at, found in matches {
    invariant firsts.size <= (limit else firsts.size)
    invariant firsts.all_distinct(each => each.character), form_meaning.is_in_order(firsts)
    invariant every each in firsts { matches[..at].has(each) }
    invariant every each in firsts {
      every later in at..matches.size { order_of(each) <= order_of(matches[later]) }
    }

    invariant every character: Char {
      seen.has(character) == any each in firsts { each.character == character }
    }

    invariant every other in matches[..at] { accounts_for(firsts, none, other) }

    if limit == firsts.size {
      prove every later in at..matches.size { accounts_for(firsts, limit, matches[later]) }
      prove every other in matches { accounts_for(firsts, limit, other) }
      return firsts
    }

    if seen.has(found.character) { continue }
    seen.add(found.character)
    firsts.push(found)
  }

  firsts
}
