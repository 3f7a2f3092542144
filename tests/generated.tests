// Compares the package with the plain model, on small tables in which pieces repeat and nest.

import hanparts { Index, Loop, Match, Piece, Position, UnknownPiece }
import random { Rng }
import ../samples/versions { Version, text_for, version_of }
import ./plain { Forms, Part, Table }

const names = "木一㐀𠀀口a林\u{10ffff}䷿十".char_list()
const marks = "⿰⿱⿲⿳⿴⿵⿶⿷⿸⿹⿺⿻⿼⿽".char_list()

// The plain model tries every assignment, which takes too long on a much larger character.
const max_pieces = 20

fn pick<T: Copy>(edit rng: Rng, items: [T]) -> T { items[rng.below(items.size)] }

// Picks from the first few, more often than not, so that the same splits come up again.
fn pick_early<T: Copy>(edit rng: Rng, items: [T]) -> T {
  pick(edit rng, if rng.chance(0.6) { items.first_items(2) } else { items })
}

fn random_split(edit rng: Rng, earlier: [Char]) -> (Char, List<Part>) {
  mark = pick_early(edit rng, marks)
  parts = List<Part>.filled_by(if mark is '⿲' | '⿳' { 3 } else { 2 }, _ => {
    if rng.chance(0.8) { return :named(pick_early(edit rng, earlier)) }
    (inner_mark, inner_parts) = random_split(edit rng, earlier)
    :group(inner_mark, inner_parts)
  })

  (mark, parts)
}

// Returns a table with no loop, whose lines are in any order. Its splits may also have `unlisted`.
fn random_table(edit rng: Rng, unlisted: [Char] = []) -> Table {
  var order = copy names, rows = Table()
  rng.shuffle(edit order)
  for at, name in order {
    if at > 0 and rng.chance(0.85) {
      (mark, parts) = random_split(edit rng, order[..1] + unlisted + order[1..at])
      rows[name] = :split(mark, parts)
      if plain.pieces_in(rows, name).size <= max_pieces { continue }
    }

    rows[name] = :whole(1 + rng.below(3))
  }

  var lines = rows.into_list()
  rng.shuffle(edit lines)
  Map.of_pairs(lines)
}

// Does for a table's rows what `versions.text_for` does for its text, so the plain model agrees.
fn fit_to(version: Version, edit rows: Table) {
  if version == 1 { rows[versions.filler] = :whole(versions.filler_strokes) }
}

// Draws from one character's pieces, so that most requests are met or nearly met.
fn random_pieces(edit rng: Rng, rows: Table) -> List<Piece> {
  from = plain.pieces_in(rows, pick(edit rng, names))
  List.filled_by(rng.below(6), _ => Piece {
    character: pick(edit rng, from),
    position: if rng.chance(0.6) { :anywhere } else { pick(edit rng, Position.all) },
  })
}

// Checks a search against the plain model, with a limit and without, and returns the full answer.
fn compare(index: Index, rows: Table, forms: Forms, pieces: [Piece], limit: Size) -> List<Match> {
  expected = plain.find(rows, forms, pieces)
  expect index.find(pieces) == expected
  expect index.find(pieces, limit) == expected.first_items(limit)
  expected
}

test "a search finds just what the plain model does, in its order" {
  set_time_limit(120s)
  version = each(1, 2)
  var rng = random.new(1), answered = 0
  for _ in 0..400 {
    var rows = random_table(edit rng)
    fit_to(version, edit rows)
    index = Index.load(hanparts.pack(plain.text_of(rows)))
    for _ in 0..30 {
      pieces = random_pieces(edit rng, rows)
      expected = compare(index, rows, Forms(), pieces, rng.below(4))
      if pieces.size >= 2 and not expected.is_empty() { answered += 1 }
    }
  }

  // The comparison would show little if requests for several pieces seldom found anything.
  expect answered > 2000
}

// Gives most characters from one to four forms, so that many are shared or are each other's.
fn random_forms(edit rng: Rng) -> Forms {
  var forms = Forms()
  for name in names {
    var others = names.filter(other => other != name)
    rng.shuffle(edit others)
    if rng.chance(0.8) { forms[name] = others.first_items(1 + rng.below(4)) }
  }

  forms
}

test "a search with forms agrees with the plain model, and an exact one ignores them" {
  set_time_limit(120s)
  version = each(1, 2)
  var rng = random.new(3), answered = 0
  for _ in 0..200 {
    var rows = random_table(edit rng)
    fit_to(version, edit rows)
    forms = random_forms(edit rng)
    index = Index.load(hanparts.pack(plain.text_of_forms(forms) + plain.text_of(rows)))
    without_forms = Index.load(hanparts.pack(plain.text_of(rows)))
    for _ in 0..20 {
      pieces =
        random_pieces(edit rng, rows).map(piece => { Piece { ..piece, is_exact: rng.chance(0.2) } })

      limit = rng.below(6)
      expected = compare(index, rows, forms, pieces, limit)
      expect index.find(pieces.map(piece => Piece { ..piece, is_exact: true }), limit)
        == without_forms.find(pieces, limit)
      if pieces.size >= 2 and expected.any(each => each.in_another_form) { answered += 1 }
    }
  }

  expect answered > 700
}

// Returns a table whose characters are made of a few strokes, of which ㇕ counts as two.
fn table_of_strokes(edit rng: Rng, strokes: [Char]) -> Table {
  var rows =
    Map.of(strokes, stroke => (stroke, plain.Row.whole(if stroke == '㇕' { 2 } else { 1 })))
  for name in names {
    while not rows.has(name) or plain.pieces_in(rows, name).size > 14 {
      var earlier = rows.keys().filter(other => other != name)
      rng.shuffle(edit earlier)
      (mark, parts) = random_split(edit rng, earlier)
      rows[name] = :split(mark, parts)
    }
  }

  rows
}

// Over a quarter of these are answered by src/one_pass.stet.
test "a search by common strokes agrees with the plain model, whatever their forms" {
  set_time_limit(120s)
  version = each(1, 2)
  strokes = "丨亅乙㇕".char_list()
  var rng = random.new(7), answered = 0
  for _ in 0..100 {
    var rows = table_of_strokes(edit rng, strokes), forms = Forms()
    fit_to(version, edit rows)
    from = strokes + strokes + strokes + names.first_items(2)
    for piece in strokes {
      forms[piece] = Set.of(rng.sample(from.filter(form => form != piece), 1 + rng.below(3))).keys()
    }

    index = Index.load(hanparts.pack(plain.text_of(rows) + plain.text_of_forms(forms)))
    for _ in 0..10 {
      pieces = List.filled_by(3 + rng.below(3), _ => Piece {
        character: pick(edit rng, from),
        position: if rng.chance(0.8) { :anywhere } else { pick(edit rng, Position.all) },
        is_exact: rng.chance(0.15),
      })

      expected = compare(index, rows, forms, pieces, rng.below(6))
      answered += Int(expected.any(each => each.in_another_form))
    }
  }

  expect answered > 400
}

test "a search with circled numbers agrees with the plain model, whether or not they have lines" {
  set_time_limit(120s)
  version = each(1, 2)
  var rng = random.new(5), answered = 0
  for _ in 0..200 {
    var numbers = "①②③⑨".char_list()
    rng.shuffle(edit numbers)
    var rows = random_table(edit rng, numbers)
    if rng.chance(0.3) { rows[pick(edit rng, numbers)] = :whole(1 + rng.below(3)) }
    fit_to(version, edit rows)
    forms = if rng.chance(0.3) { random_forms(edit rng) } else { Forms() }
    file = hanparts.pack(plain.text_of_forms(forms) + plain.text_of(rows))
    if forms.is_empty() { expect version_of(file) == u8(version) }

    index = Index.load(file)
    expect index.find([]) == plain.find(rows, forms, [])
    for character in numbers.filter(number => not rows.has(number)) {
      expect index.find([Piece { character }]) fails UnknownPiece { character }
    }

    for _ in 0..20 {
      pieces = random_pieces(edit rng, rows)
      expected = compare(index, rows, forms, pieces, rng.below(4))
      if pieces.size >= 2 and not expected.is_empty() { answered += 1 }
    }
  }

  expect answered > 300
}

// Rule 2. This doesn't use the plain model, or say which splits count as characters.
test "the answers are the same as if no two circled numbers looked alike" {
  set_time_limit(120s)
  version = each(1, 2)
  var rng = random.new(6)
  for _ in 0..1000 {
    rows = random_table(edit rng, ['②', '③'])
    text = text_for(version, plain.text_of(rows))

    // Each circled number becomes a character of its own, with as many strokes.
    var unlike = "", lines = "", next = 0xe000
    for symbol in text.chars {
      if symbol is not '②' | '③' {
        unlike.push_char(symbol)
        continue
      }

      own = Char.of(u32(next)) else panic("not a character")
      unlike.push_char(own)
      lines.add("{own} {if symbol == '②' { 2 } else { 3 }}\n")
      next += 1
    }

    index = Index.load(hanparts.pack(text))
    expected = Index.load(hanparts.pack(unlike + lines))
    for character in names {
      expect index.find([Piece { character }]) == expected.find([Piece { character }])
    }
  }
}

// Returns each request for exact pieces that a student could try in place of this one.
fn spelled_out(forms: Forms, pieces: [Piece]) -> List<List<Piece>> {
  var requests: List<List<Piece>> = [[]]
  for piece in pieces {
    options = [piece.character] + (forms.get(piece.character) else [])
    requests = requests.flat_map(start => {
      options.map(character => start + [Piece { ..piece, character, is_exact: true }])
    })
  }

  requests
}

test "a request for many pieces finds just what trying every form of each would" {
  set_time_limit(120s)
  version = each(1, 2)
  var rng = random.new(4), answered = 0
  for _ in 0..100 {
    var rows = random_table(edit rng), forms = random_forms(edit rng)
    fit_to(version, edit rows)
    for _, edit others in forms { others.truncate(1) }
    index = Index.load(hanparts.pack(plain.text_of(rows) + plain.text_of_forms(forms)))

    // Unsplit pieces never overlap, so many requests for them, or for what has them as forms, are
    // met.
    largest = names.max_by(name => plain.pieces_in(rows, name).size) else panic("there are names")
    from = plain.pieces_in(rows, largest).filter(name => rows[name] is :whole(_))
    stand_ins = forms.filter((_, others) => from.has(others[0])).keys() + from
    pieces = List.filled_by(7 + rng.below(2), _ => Piece {
      character: pick(edit rng, if rng.chance(0.5) { from[..] } else { stand_ins[..] }),
      position: if rng.chance(0.9) { :anywhere } else { pick(edit rng, Position.all) },
    })

    var best = Map<Char, Match>()
    for at, request in spelled_out(forms, pieces) {
      for found in index.find(request) {
        if best.get(found.character) is some(known) and known.remaining <= found.remaining {
          continue
        }

        best[found.character] = Match { ..found, in_another_form: at > 0 }
      }
    }

    matches = index.find(pieces)
    expect matches.size == best.size and matches.all(each => best[each.character] == each)
    expect index.find(pieces, 2) == matches.first_items(2)
    answered += Int(matches.any(each => each.in_another_form))
  }

  expect answered > 15
}

// Returns the characters that a split names, at any depth of nesting.
fn named_in(parts: [Part]) -> List<Char> {
  parts.flat_map(piece => match piece {
    :named(name) => [name]
    :group(_, inner) => named_in(inner)
  })
}

fn parts_of(rows: Table, character: Char) -> List<Char> {
  if rows[character] is :split(_, parts) { named_in(parts) } else { [] }
}

// With no loop, repeatedly setting aside the characters whose parts are all aside leaves none.
fn has_a_loop(rows: Table) -> Bool {
  var left = rows.keys()
  for _ in 0..rows.size {
    left = left.filter(name => parts_of(rows, name).any(inner => left.has(inner)))
  }

  not left.is_empty()
}

test "a table is refused just when it has a loop, and the loop that's shown is in it" {
  set_time_limit(120s)
  version = each(1, 2)
  var rng = random.new(2), refused = 0
  for _ in 0..1000 {
    var rows = random_table(edit rng)
    (mark, parts) = random_split(edit rng, [pick(edit rng, names), pick(edit rng, names)])
    rows[pick(edit rng, names)] = :split(mark, parts)
    fit_to(version, edit rows)

    _ = hanparts.pack(plain.text_of(rows)) catch Loop(found) {
      shown = found.characters
      expect shown.size >= 2 and shown.first() == shown.last()
      expect shown[1..].all(character => shown[1..].count(other => other == character) == 1)
      for at in 1..shown.size { expect parts_of(rows, shown[at - 1]).has(shown[at]) }
      refused += 1
      continue
    }

    expect not has_a_loop(rows)
  }

  expect 200 < refused < 800
}
