// Why the needs that a node's state meets give its fewest strokes left.

part of one_pass

// Whether a list has each character that any choice finds, with the fewest strokes left of them
// all.
pub spec fn are_fewest(table: [Node], forms: Forms, pieces: [Piece], list: [Match]) -> Bool {
  are_found(table, forms, pieces, list) and every choice: Choice {
    every character: Char {
      if is_choice(forms, pieces, choice.pieces) and holds(table, character, choice.pieces) {
        has_as_few(list, character, strokes_left(table, character, choice.pieces))
      }
    }
  }
}

pub spec fn are_found(table: [Node], forms: Forms, pieces: [Piece], list: [Match]) -> Bool {
  every found in list {
    not found.in_another_form and any choice: Choice {
      is_choice(forms, pieces, choice.pieces) and finds(table, choice.pieces, found)
    }
  }
}

pub spec fn has_as_few(list: [Match], character: Char, remaining: Int) -> Bool {
  any found in list {
    found.character == character and found.remaining <= remaining
  }
}

spec fn are_fewest_before(
  table: [Node],
  forms: Forms,
  pieces: [Piece],
  end: Int,
  list: [Match],
) -> Bool {
  are_found(table, forms, pieces, list) and every choice: Choice {
    every at in 0..min(end, table.size) {
      if table[at].name is some(character)
          and is_choice(forms, pieces, choice.pieces)
          and meaning.has(table, at, 0, choice.pieces) {
        has_as_few(list, character, strokes_left(table, character, choice.pieces))
      }
    }
  }
}

spec fn Need.is_of(
  self,
  table: [Node],
  stand_ins: StandIns,
  kinds: [Piece],
  choice: [Piece],
) -> Bool {
  @strokes == meaning.strokes_asked(table, choice)
    and @tally.size == kinds.size
    and every at, kind in kinds { @tally[at] == stand_ins.merged(choice).count_of(kind) }
}

spec fn are_needs(
  table: [Node],
  stand_ins: StandIns,
  kinds: [Piece],
  choices: [List<Piece>],
  needs: [Need],
) -> Bool {
  (every need in needs {
    any choice in choices { need.is_of(table, stand_ins, kinds, choice) }
  })
    and every choice in choices {
      any need in needs { need.is_of(table, stand_ins, kinds, choice) }
    }
}

// Whether a number is the most strokes of any need that a supply meets, or none if it meets none.
spec fn is_most(supply: [Tally], needs: [Need], most: i128?) -> Bool {
  (most is none
      or any need in needs { tallies.reaches(supply, need.tally) and most == need.strokes })
    and every need in needs {
      if tallies.reaches(supply, need.tally) { most is some(strokes) and strokes >= need.strokes }
    }
}

// A need that's met is a choice that the node has, and each such choice has a need that's met.
proof fn needs_decide(
  table: [Node],
  forms: Forms,
  pieces: [Piece],
  stand_ins: StandIns,
  request: Request,
  reach: matcher.Reach,
  choices: [List<Piece>],
  needs: [Need],
  at: Int,
) {
  spec merged = stand_ins.put_in(table)

  require meaning.is_table(table), 0 <= at < table.size, stand_ins.suit(table, forms, pieces)
  require request.is_valid(), request.means(reach, merged, request.all_of(merged, at))
  require every each in choices {
    is_choice(forms, pieces, each) and meaning.is_among(stand_ins.merged(each), request.pieces)
  }

  require every choice: Choice {
    if stand_ins.make_up(forms, pieces, choice.pieces) { choices.has(choice.pieces) }
  }

  require are_needs(table, stand_ins, request.kinds, choices, needs)

  claim every need in needs {
    if tallies.reaches(reach.at(0), need.tally) {
      has_a_choice(table, forms, pieces, at, need.strokes)
    }
  }

  claim every choice: Choice {
    if is_choice(forms, pieces, choice.pieces) and meaning.has(table, at, 0, choice.pieces) {
      any need in needs {
        tallies.reaches(reach.at(0), need.tally)
          and need.strokes == meaning.strokes_asked(table, choice.pieces)
      }
    }
  }

  prove every need in needs {
    every choice in choices {
      if need.is_of(table, stand_ins, request.kinds, choice) {
        tallies.reaches(reach.at(0), need.tally)
          == meaning.has(merged, at, 0, stand_ins.merged(choice))
      }
    }
  } by {
    request.decides_few(reach, merged, at, stand_ins.merged(choice), need.tally)
  }

  prove every choice in choices {
    if meaning.has(merged, at, 0, stand_ins.merged(choice)) {
      has_a_choice(table, forms, pieces, at, meaning.strokes_asked(table, choice))
    }
  } by {
    stand_ins.add_nothing(table, forms, pieces, at, choice)
  }

  prove every choice: Choice {
    if is_choice(forms, pieces, choice.pieces) and meaning.has(table, at, 0, choice.pieces) {
      any need in needs {
        tallies.reaches(reach.at(0), need.tally)
          and need.strokes == meaning.strokes_asked(table, choice.pieces)
      }
    }
  } by {
    other = stand_ins.replaced(choice.pieces)
    stand_ins.lose_nothing(table, forms, pieces, at, choice.pieces)
    prove choices.has(Choice { pieces: other }.pieces)
    prove any need in needs { need.is_of(table, stand_ins, request.kinds, other) }
  }
}

proof fn is_found(
  table: [Node],
  forms: Forms,
  pieces: [Piece],
  at: Int,
  character: Char,
  taken: Int,
) {
  require meaning.is_table(table), forms.are_in(table), meaning.are_listed(table, pieces)
  require table.get(at)?.name == character, has_a_choice(table, forms, pieces, at, taken)
  claim 0 <= taken <= table[at].strokes
  claim any choice: Choice {
    is_choice(forms, pieces, choice.pieces)
      and holds(table, character, choice.pieces)
      and strokes_left(table, character, choice.pieces) == table[at].strokes - taken
  }

  prove every choice: Choice {
    if is_choice(forms, pieces, choice.pieces) and meaning.has(table, at, 0, choice.pieces) {
      holds(table, character, choice.pieces)
        and 0 <= meaning.strokes_asked(table, choice.pieces) <= table[at].strokes
    }
  } by {
    meaning.no_stroke_counts_twice(table, at, 0, choice.pieces)
    form_meaning.each_takes_a_stroke(table, choice.pieces)
  }
}

spec fn are_parts_first(table: [Node], order: [Int]) -> Bool {
  every index, node in order {
    0 <= node < table.size and every each in table[node].parts { order[..index].has(each.node) }
  }
}

proof fn smaller_come_first(table: [Node], order: [Int]) {
  require meaning.is_table(table), every node in order { 0 <= node < table.size }
  require every node in 0..table.size { order.has(node) }
  require every j in 0..order.size {
    every i in 0..j { not meaning.is_smaller(table, order[j], order[i]) }
  }

  claim are_parts_first(table, order)

  prove every index, node in order {
    every each in table[node].parts { order[..index].has(each.node) }
  } by {
    prove meaning.is_smaller(table, each.node, node) and order.has(each.node)
  }
}
