// Why a search of each choice can stop at the limit: a match that's cut from one choice's list is
// behind that many characters in the whole answer too.

part of any_form

spec data Listing { matches: List<Match> }

// Whether some of the matches, each for a different character, account for another.
spec fn is_outdone(matches: [Match], limit: Size?, other: Match) -> Bool {
  opaque

  any list: Listing { outdoes(matches, list.matches, limit, other) }
}

spec fn outdoes(matches: [Match], list: [Match], limit: Size?, other: Match) -> Bool {
  (every found in list { matches.has(found) })
    and list.all_distinct(found => found.character)
    and accounts_for(list, limit, other)
}

proof fn is_outdone_by(matches: [Match], list: Listing, limit: Size?, other: Match) {
  require outdoes(matches, list.matches, limit, other)
  claim is_outdone(matches, limit, other)
}

// Whether all that one choice finds is outdone by the matches so far.
spec fn has_tried(
  table: [Node],
  pieces: [Piece],
  limit: Size?,
  matches: [Match],
  choice: [Piece],
) -> Bool {
  every other: Match {
    if finds(table, choice, other) and other.in_another_form == (choice != pieces) {
      is_outdone(matches, limit, other)
    }
  }
}

proof fn starts_as_given(
  table: [Node],
  forms: Forms,
  pieces: [Piece],
  limit: Size?,
  list: [Match],
) {
  require meaning.is_table(table), meaning.is_answer(table, pieces, limit, list)
  claim every found in list { is_way(table, forms, pieces, found) }
  claim has_tried(table, pieces, limit, list, pieces)

  form_meaning.exact_answer(table, pieces, limit, list)
}

proof fn has_one_choice(table: [Node], forms: Forms, pieces: [Piece], limit: Size?, list: [Match]) {
  require meaning.is_table(table), meaning.is_answer(table, pieces, limit, list)
  require every piece in pieces {
    every form: Char { piece.is_exact or not forms.gives(piece.character, form) }
  }

  claim form_meaning.is_answer(table, forms, pieces, limit, list)
}

proof fn tries_one_more(
  table: [Node],
  forms: Forms,
  pieces: [Piece],
  limit: Size?,
  matches: [Match],
  choice: [Piece],
  list: [Match],
  marked: [Match],
) {
  require meaning.is_table(table), meaning.is_answer(table, choice, limit, list)
  require is_choice(forms, pieces, choice), choice != pieces
  require marked.size == list.size,
    every at, found in marked { found == Match { ..list[at], in_another_form: true } }
  claim every found in marked { is_way(table, forms, pieces, found) }
  claim has_tried(table, pieces, limit, matches + marked, choice)
  claim every other: Match {
    if is_outdone(matches, limit, other) { is_outdone(matches + marked, limit, other) }
  }

  prove every other: Match {
    if finds(table, choice, other) and other.in_another_form {
      is_outdone(matches + marked, limit, other)
    }
  } by {
    prove accounts_for(list, limit, Match { ..other, in_another_form: false })
    is_outdone_by(matches + marked, Listing { matches: marked }, limit, other)
  }
}

// Whether a list has each character's first among some matches, in order and up to a limit.
spec fn are_first(list: [Match], limit: Size?, matches: [Match]) -> Bool {
  list.size <= (limit else list.size)
    and (every found in list { matches.has(found) })
    and list.all_distinct(found => found.character)
    and form_meaning.is_in_order(list)
    and every other in matches { accounts_for(list, limit, other) }
}

proof fn firsts_outdo(
  answer: [Match],
  matches: [Match],
  list: [Match],
  limit: Size?,
  other: Match,
) {
  require are_first(answer, limit, matches), outdoes(matches, list, limit, other)
  claim accounts_for(answer, limit, other)

  if limit == list.size
      and (every found in list { order_of(found) < order_of(other) })
      and every found in list { accounts_for(answer, none, found) } {
    ahead = answer.filter(found => order_of(found) < order_of(other))
    pigeonhole(list, found => found.character, ahead.map(found => found.character))
  }
}

proof fn has_tried_enough(
  table: [Node],
  forms: Forms,
  pieces: [Piece],
  limit: Size?,
  matches: [Match],
  others: [List<Piece>],
  answer: [Match],
) {
  require meaning.is_table(table), choices.are_enough(table, forms, pieces, others)
  require are_first(answer, limit, matches),
    every found in matches { is_way(table, forms, pieces, found) }
  require has_tried(table, pieces, limit, matches, pieces),
    every each in others { has_tried(table, pieces, limit, matches, each) }
  claim form_meaning.is_answer(table, forms, pieces, limit, answer)

  prove every other: Match {
    every list: Listing {
      if outdoes(matches, list.matches, limit, other) { accounts_for(answer, limit, other) }
    }
  } by {
    firsts_outdo(answer, matches, list.matches, limit, other)
  }

  prove every other: Match {
    if is_outdone(matches, limit, other) { accounts_for(answer, limit, other) }
  }

  // A choice that wasn't tried is no better than one that was.
  prove every other: Match {
    every kept in others {
      if other.in_another_form
          and choices.is_as_good(table, kept, other.character, other.remaining) {
        accounts_for(answer, limit, other)
      }
    }
  } by {
    form_meaning.strokes_are_left(table, other.character, kept)
    better = Match {
      character: other.character,
      remaining: form_meaning.strokes_left(table, other.character, kept),
      in_another_form: kept != pieces,
    }

    prove is_outdone(matches, limit, better)
  }
}

// The fewest strokes left needed another form just when the pieces as themselves don't leave them.
proof fn fewest_are_enough(
  table: [Node],
  forms: Forms,
  pieces: [Piece],
  limit: Size?,
  fewest: [Match],
  as_given: [Match],
  marked: [Match],
  answer: [Match],
) {
  require meaning.is_table(table), one_pass.are_fewest(table, forms, pieces, fewest)
  require meaning.is_answer(table, pieces, none, as_given), are_first(answer, limit, marked)
  require marked.size == fewest.size,
    every at, found in fewest {
      marked[at] == Match { ..found, in_another_form: not as_given.has(found) }
    }

  claim form_meaning.is_answer(table, forms, pieces, limit, answer)

  form_meaning.full_exact_answer(table, pieces, as_given)
  prove every found in fewest { as_given.has(found) == finds(table, pieces, found) }
  prove every other: Match {
    if is_way(table, forms, pieces, other) { accounts_for(marked, none, other) }
  }
}
