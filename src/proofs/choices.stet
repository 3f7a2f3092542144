// Why no choice that's dropped could leave fewer strokes than one that's kept.

part of choices

// Whether a choice finds a character with at most some strokes left.
pub spec fn is_as_good(table: [Node], choice: [Piece], character: Char, remaining: Int) -> Bool {
  holds(table, character, choice) and strokes_left(table, character, choice) <= remaining
}

// Whether some choices do as well for each character as any other could.
pub spec fn are_enough(table: [Node], forms: Forms, pieces: [Piece], kept: [List<Piece>]) -> Bool {
  (every each in kept { is_choice(forms, pieces, each) }) and every choice: Choice {
    every character: Char {
      if is_choice(forms, pieces, choice.pieces) and holds(table, character, choice.pieces) {
        any each in kept {
          is_as_good(table, each, character, strokes_left(table, character, choice.pieces))
        }
      }
    }
  }
}

// Whether a choice has usable characters before some place, and the pieces as they are from there.
spec fn is_start(
  forms: Forms,
  pieces: [Piece],
  choice: [Piece],
  end: Int,
  is_usable: pure fn(Char) -> Bool,
) -> Bool {
  is_choice(forms, pieces, choice) and every at, option in choice {
    if at < end { is_usable(option.character) } else { option == pieces[at] }
  }
}

// Whether a list has all such choices, and no others.
pub spec fn are_starts(
  forms: Forms,
  pieces: [Piece],
  list: [List<Piece>],
  end: Int,
  is_usable: pure fn(Char) -> Bool,
) -> Bool {
  (every each in list { is_start(forms, pieces, each, end, is_usable) }) and every choice: Choice {
    if is_start(forms, pieces, choice.pieces, end, is_usable) { list.has(choice.pieces) }
  }
}

// Whether a list has just some earlier choices, with one of their pieces in each usable form.
spec fn are_changes(
  changed: [List<Piece>],
  earlier: [List<Piece>],
  at: Size,
  others: [Char],
  is_usable: pure fn(Char) -> Bool,
) -> Bool {
  (every each in changed {
    any form in others {
      is_usable(form) and any choice in earlier { each == with_form(choice, at, form) }
    }
  })
    and every form in others {
      every choice in earlier {
        not is_usable(form) or changed.has(with_form(choice, at, form))
      }
    }
}

spec fn with_form(choice: [Piece], at: Size, form: Char) -> [Piece] {
  opaque

  if at < choice.size {
    choice.with_item_at(at, Piece { ..choice[at], character: form })
  } else {
    choice
  }
}

proof fn starts_grow(
  forms: Forms,
  pieces: [Piece],
  at: Size,
  is_usable: pure fn(Char) -> Bool,
  earlier: [List<Piece>],
  kept: [List<Piece>],
  changed: [List<Piece>],
) {
  require at < pieces.size, are_starts(forms, pieces, earlier, at, is_usable)
  require are_changes(changed, earlier, at, forms.allowed_for(pieces[at]), is_usable)
  require if is_usable(pieces[at].character) { kept == earlier } else { kept.is_empty() }
  claim are_starts(forms, pieces, kept + changed, at + 1, is_usable)

  prove every form in forms.allowed_for(pieces[at]) {
    every choice in earlier {
      if is_usable(form) {
        is_start(forms, pieces, with_form(choice, at, form), at + 1, is_usable)
      }
    }
  }

  prove every choice: Choice {
    if is_start(forms, pieces, choice.pieces, at + 1, is_usable) {
      kept.has(choice.pieces) or changed.has(choice.pieces)
    }
  } by {
    before = Choice { pieces: choice.pieces.with_item_at(at, pieces[at]) }
    prove is_start(forms, pieces, before.pieces, at, is_usable)
  }
}

// Whether a bound has each character that holds a choice for some pieces, with enough strokes.
spec fn is_bound(table: [Node], forms: Forms, pieces: [Piece], most: Bound) -> Bool {
  opaque

  pieces.is_empty() or every choice: Choice {
    every character: Char {
      if is_choice(forms, pieces, choice.pieces) and holds(table, character, choice.pieces) {
        allows(most, character, meaning.strokes_asked(table, choice.pieces))
      }
    }
  }
}

spec fn allows(most: Bound, character: Char, strokes: Int) -> Bool {
  most.get(character) is some(bound) and strokes <= bound
}

// Whether a bound has as many strokes as a character's first piece and the rest could take.
spec fn allows_first(
  most: Bound,
  later: Bound,
  count: Int,
  character: Char,
  strokes: Int,
  remaining: Int,
) -> Bool {
  if remaining >= count and (count == 0 or later.has(character)) {
    allows(
      most,
      character,
      strokes + if count == 0 { 0 } else { min(later.get(character) else 0, remaining) },
    )
  }
}

spec fn allows_option(table: [Node], most: Bound, later: Bound, count: Int, option: Piece) -> Bool {
  every character: Char {
    if holds(table, character, [option]) {
      allows_first(
        most,
        later,
        count,
        character,
        meaning.strokes_of(table, option.character),
        strokes_left(table, character, [option]),
      )
    }
  }
}

spec fn is_higher(most: Bound, earlier: Bound) -> Bool {
  every character: Char {
    if earlier.get(character) is some(strokes) { allows(most, character, strokes) }
  }
}

proof fn bound_grows(table: [Node], forms: Forms, pieces: [Piece], later: Bound, most: Bound) {
  require meaning.is_table(table), forms.are_in(table), meaning.are_listed(table, pieces)
  require not pieces.is_empty(), is_bound(table, forms, pieces[1..], later)
  require every option: Piece {
    if is_option(forms, pieces[0], option) {
      allows_option(table, most, later, pieces.size - 1, option)
    }
  }

  claim is_bound(table, forms, pieces, most)

  prove every choice: Choice {
    every character: Char {
      if is_choice(forms, pieces, choice.pieces) and holds(table, character, choice.pieces) {
        allows(most, character, meaning.strokes_asked(table, choice.pieces))
      }
    }
  } by {
    (first, rest) = (choice.pieces[0], choice.pieces[1..])
    prove is_choice(forms, pieces[1..], rest)
    form_meaning.holds_fewer(table, character, choice.pieces, [first])
    form_meaning.holds_fewer(table, character, choice.pieces, rest)
    form_meaning.strokes_are_left(table, character, choice.pieces)
    form_meaning.each_takes_a_stroke(table, rest)
  }
}

spec fn are_bounds(table: [Node], forms: Forms, pieces: [Piece], most_from: [Bound]) -> Bool {
  most_from.size == pieces.size + 1
    and every at in 0..pieces.size { is_bound(table, forms, pieces[at..], most_from[at]) }
}

spec fn reaches(fewest: Map<Char, Size>, character: Char, remaining: Int) -> Bool {
  fewest.get(character) is some(known) and known <= remaining
}

spec fn is_lower(fewest: Map<Char, Size>, earlier: Map<Char, Size>) -> Bool {
  every character: Char {
    if earlier.get(character) is some(remaining) { reaches(fewest, character, remaining) }
  }
}

// Whether no choice that begins with `start` could do better for any character.
spec fn is_settled(
  table: [Node],
  forms: Forms,
  pieces: [Piece],
  fewest: Map<Char, Size>,
  start: [Piece],
) -> Bool {
  opaque

  start.size <= pieces.size and every rest: Choice {
    every character: Char {
      if is_choice(forms, pieces[start.size..], rest.pieces)
          and holds(table, character, start + rest.pieces) {
        reaches(fewest, character, strokes_left(table, character, start + rest.pieces))
      }
    }
  }
}

proof fn settled_reaches(
  table: [Node],
  forms: Forms,
  pieces: [Piece],
  fewest: Map<Char, Size>,
  start: [Piece],
  rest: Choice,
  character: Char,
) {
  require is_settled(table, forms, pieces, fewest, start), start.size <= pieces.size
  require is_choice(forms, pieces[start.size..], rest.pieces),
    holds(table, character, start + rest.pieces)
  claim reaches(fewest, character, strokes_left(table, character, start + rest.pieces))
}

proof fn stays_settled(
  table: [Node],
  forms: Forms,
  pieces: [Piece],
  fewest: Map<Char, Size>,
  earlier: Map<Char, Size>,
  start: [Piece],
) {
  require is_settled(table, forms, pieces, earlier, start), is_lower(fewest, earlier)
  claim is_settled(table, forms, pieces, fewest, start)
}

spec fn Hunt.is_for(self, table: [Node], forms: Forms, pieces: [Piece]) -> Bool {
  are_bounds(table, forms, pieces, @most_from)
    and (every each in @kept { is_choice(forms, pieces, each) })
    and (every character: Char {
      if @fewest.get(character) is some(remaining) {
        any each in @kept { is_as_good(table, each, character, remaining) }
      }
    })
    and every start in @done { is_settled(table, forms, pieces, @fewest, start) }
}

proof fn order_is_ignored(
  table: [Node],
  forms: Forms,
  pieces: [Piece],
  fewest: Map<Char, Size>,
  start: [Piece],
  other: [Piece],
) {
  require is_settled(table, forms, pieces, fewest, start), is_permutation(start, other)
  require start.size == other.size, start.size <= pieces.size
  claim is_settled(table, forms, pieces, fewest, other)

  prove every rest: Choice {
    every character: Char {
      if is_choice(forms, pieces[other.size..], rest.pieces)
          and holds(table, character, other + rest.pieces) {
        reaches(fewest, character, strokes_left(table, character, other + rest.pieces))
      }
    }
  } by {
    form_meaning.holds_fewer(table, character, other + rest.pieces, start + rest.pieces)
  }
}

// Whether the pieces that are still to come can't take a character below its best so far.
spec fn is_hopeless(most: Bound, fewest: Map<Char, Size>, character: Char, remaining: Int) -> Bool {
  if most.get(character) is some(strokes) {
    reaches(fewest, character, max(remaining - strokes, 0))
  }
}

// A start is settled if each of its characters is hopeless, or else each longer start is settled.
proof fn settles(
  table: [Node],
  forms: Forms,
  pieces: [Piece],
  most: Bound,
  fewest: Map<Char, Size>,
  start: [Piece],
) {
  require meaning.is_table(table),
    start.size < pieces.size,
    is_bound(table, forms, pieces[start.size..], most)
  require (every character: Char {
    if holds(table, character, start) {
      is_hopeless(most, fewest, character, strokes_left(table, character, start))
    }
  })
    or every option: Piece {
      if is_option(forms, pieces[start.size], option) {
        is_settled(table, forms, pieces, fewest, start + [option])
      }
    }

  claim is_settled(table, forms, pieces, fewest, start)

  prove every rest: Choice {
    every character: Char {
      if is_choice(forms, pieces[start.size..], rest.pieces)
          and holds(table, character, start + rest.pieces) {
        reaches(fewest, character, strokes_left(table, character, start + rest.pieces))
      }
    }
  } by {
    (all, longer) = (start + rest.pieces, start + [rest.pieces[0]])
    form_meaning.holds_fewer(table, character, all, start)
    if is_hopeless(most, fewest, character, strokes_left(table, character, start)) {
      form_meaning.holds_fewer(table, character, all, rest.pieces)
      form_meaning.strokes_are_left(table, character, all)
    } else {
      settled_reaches(
        table,
        forms,
        pieces,
        fewest,
        longer,
        Choice { pieces: rest.pieces[1..] },
        character,
      )
    }
  }
}
