// How exact searches add up to one in any form, and what follows from its meaning.

part of form_meaning

// A character that has some pieces has any few of them, in any order.

// Gives `earlier` as many of the pieces as a list has copies of, and leaves the rest.
spec fn share_like(pieces: [Piece], room: [Piece]) -> Shares {
  opaque

  claim result.add_up_to(pieces)
  claim every piece: Piece {
    result.earlier.count_of(piece) == min(pieces.count_of(piece), room.count_of(piece))
  }

  decreases pieces.size

  last = pieces.last() else return Shares { earlier: [], last: [] }
  shares = share_like(pieces[..pieces.size - 1], room)
  if shares.earlier.count_of(last) < room.count_of(last) {
    Shares { ..shares, earlier: shares.earlier + [last] }
  } else {
    Shares { ..shares, last: shares.last + [last] }
  }
}

pub proof fn node_has_fewer(table: [Node], at: Int, spot: Spot, all: [Piece], few: [Piece]) {
  require meaning.has(table, at, spot, all), meaning.is_among(few, all)
  claim meaning.has(table, at, spot, few)
  decreases (max(meaning.strokes_at(table, at), 0), max(at, 0), meaning.part_count(table, at) + 1)

  if few.is_empty() { return }
  if meaning.parts_have(table, at, meaning.part_count(table, at), spot, all) {
    parts_have_fewer(table, at, meaning.part_count(table, at), spot, all, few)
  }
}

proof fn parts_have_fewer(
  table: [Node],
  at: Int,
  count: Int,
  spot: Spot,
  all: [Piece],
  few: [Piece],
) {
  require meaning.parts_have(table, at, count, spot, all), meaning.is_among(few, all)
  claim meaning.parts_have(table, at, count, spot, few)
  decreases (max(meaning.strokes_at(table, at), 0), max(at, 0), max(count, 0))

  if few.is_empty() { return }
  meaning.has_a_way(table, at, count, spot, all)
  prove every shares: Shares {
    if meaning.is_way(table, at, count, spot, all, shares) {
      meaning.parts_have(table, at, count, spot, few)
    }
  } by {
    last = table[at].parts[count - 1]
    fewer = share_like(few, shares.earlier)
    parts_have_fewer(table, at, count - 1, spot, shares.earlier, fewer.earlier)
    node_has_fewer(table, last.node, spots.enter(spot, last.side), shares.last, fewer.last)
    meaning.is_a_way(table, at, count, spot, few, fewer)
  }
}

pub proof fn holds_fewer(table: [Node], character: Char, all: [Piece], few: [Piece]) {
  require holds(table, character, all), meaning.is_among(few, all)
  claim holds(table, character, few)

  prove every at in 0..table.size {
    if meaning.has(table, at, 0, all) { meaning.has(table, at, 0, few) }
  } by {
    node_has_fewer(table, at, 0, all, few)
  }
}

// Rule 3: no stroke counts twice.
pub proof fn strokes_are_left(table: [Node], character: Char, pieces: [Piece]) {
  require meaning.is_table(table), holds(table, character, pieces)
  claim strokes_left(table, character, pieces) >= 0

  prove every at, node in table {
    if node.name == character and meaning.has(table, at, 0, pieces) {
      strokes_left(table, character, pieces) >= 0
    }
  } by {
    meaning.no_stroke_counts_twice(table, at, 0, pieces)
  }
}

pub proof fn each_takes_a_stroke(table: [Node], pieces: [Piece]) {
  require meaning.is_table(table), meaning.are_listed(table, pieces)
  claim meaning.strokes_asked(table, pieces) >= pieces.size
}

// The answer to an exact search, in this module's words.
pub proof fn exact_answer(table: [Node], pieces: [Piece], limit: Size?, list: [Match]) {
  require meaning.is_table(table), meaning.is_answer(table, pieces, limit, list)
  claim every found in list { finds(table, pieces, found) and not found.in_another_form }
  claim list.all_distinct(found => found.character), is_in_order(list)
  claim every other: Match {
    if finds(table, pieces, other) and not other.in_another_form {
      accounts_for(list, limit, other)
    }
  }
}

pub proof fn full_exact_answer(table: [Node], pieces: [Piece], list: [Match]) {
  require meaning.is_table(table), meaning.is_answer(table, pieces, none, list)
  claim every found in list { finds(table, pieces, found) }
  claim list.all_distinct(found => found.character)
  claim every character: Char {
    if holds(table, character, pieces) {
      any found in list { found.character == character }
    }
  }
}

// Rule 4: a short list is the start of the full one.
pub proof fn short_is_start(
  table: [Node],
  forms: Forms,
  pieces: [Piece],
  limit: Size,
  short: [Match],
  full: [Match],
) {
  require is_answer(table, forms, pieces, limit, short), is_answer(table, forms, pieces, none, full)
  claim short.size == min(limit, full.size), short == full[..short.size]

  same_start(short, full, short.size)
}

proof fn same_start(short: [Match], full: [Match], count: Int) {
  require is_in_order(short),
    is_in_order(full),
    0 <= count <= short.size,
    every found in short { full.has(found) }
  require every found in full {
    short.has(found) or every each in short { order_of(each) < order_of(found) }
  }

  claim count <= full.size, every at in 0..count { short[at] == full[at] }
  decreases count

  if count > 0 { same_start(short, full, count - 1) }
}
