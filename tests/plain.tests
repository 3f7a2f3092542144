// A slow and obvious model of the search, written from SPEC.md, README.md and NOTES.md. It unfolds
// each character into a list of every piece in it, and tries each way to give those to the request.

import hanparts { Match, Piece, Position }

pub type Part = named(Char) | group(Char, List<Part>)
pub type Row = whole(Int) | split(Char, List<Part>)
pub type Table = Map<Char, Row>
pub type Forms = Map<Char, List<Char>>

// The path has a mark and a part's index for each split on the way down.
type Occurrence { character: Char, strokes: Int, path: List<(Char, Int)> }

pub fn text_of(rows: Table) -> Text {
  rows
    .map((name, row) => match row {
      :whole(strokes) => "{name} {strokes}\n"
      :split(mark, parts) => "{name} {spelling(:group(mark, parts))}\n"
    })
    .join("")
}

pub fn text_of_forms(forms: Forms) -> Text {
  forms.map((piece, others) => "{piece} ={others.map(form => " {form}").join("")}\n").join("")
}

fn spelling(piece: Part) -> Text {
  match piece {
    :named(name) => "{name}"
    :group(mark, parts) => "{mark}{parts.map(inner => spelling(inner)).join("")}"
  }
}

pub fn find(rows: Table, forms: Forms, pieces: [Piece]) -> List<Match> {
  var matches = List<Match>()
  for character, _ in rows {
    var copies = List<Occurrence>()
    unfold_into(edit copies, rows, :named(character), [])
    (taken, as_given) = best_way(forms, pieces, copies) else continue
    matches.push(Match {
      character,
      remaining: strokes_of(rows, :named(character)) - taken,
      in_another_form: not as_given,
    })
  }

  matches.sorted_by(each => (each.remaining, each.in_another_form, tie_order(each.character)))
}

// Returns a character and each piece in it, with repeats.
pub fn pieces_in(rows: Table, character: Char) -> List<Char> {
  var copies = List<Occurrence>()
  unfold_into(edit copies, rows, :named(character), [])
  copies.map(each => each.character)
}

fn tie_order(character: Char) -> (Bool, Int) { (character < '一', Int(character)) }

const circled_numbers = "①②③④⑤⑥⑦⑧⑨⑩⑪⑫⑬⑭⑮⑯⑰⑱⑲⑳".char_list()

// A part that has no line is a circled number.
fn row_of(rows: Table, name: Char) -> Row {
  if rows.get(name) is some(row) { return row }
  :whole(1 + (circled_numbers.find(name) else panic("{name} has no line")))
}

fn strokes_of(rows: Table, piece: Part) -> Int {
  match piece {
    :group(_, parts) => parts.sum(inner => strokes_of(rows, inner))
    :named(name) => match row_of(rows, name) {
      :whole(strokes) => strokes
      :split(_, parts) => parts.sum(inner => strokes_of(rows, inner))
    }
  }
}

// Returns a piece's mark and its two parts, with any group that spells a character named for it.
fn halves(rows: Table, piece: Part) -> (Char, List<Part>)? {
  match piece {
    :named(name) => match row_of(rows, name) {
      :whole(_) => none
      :split(mark, parts) => halves(rows, :group(mark, parts))
    }
    :group('⿲', parts) => halves(rows, :group('⿰', [parts[0], :group('⿰', copy parts[1..])]))
    :group('⿳', parts) => halves(rows, :group('⿱', [parts[0], :group('⿱', copy parts[1..])]))
    :group(mark, parts) => (mark, parts.map(inner => recognized(rows, inner)))
  }
}

// Whether a circled number that has no line is written in a piece, at any depth.
fn has_a_number(rows: Table, piece: Part) -> Bool {
  match piece {
    :named(name) => not rows.has(name)
    :group(_, parts) => parts.any(inner => has_a_number(rows, inner))
  }
}

fn recognized(rows: Table, piece: Part) -> Part {
  if piece is :named(_) { return piece }
  (mark, parts) = halves(rows, piece) else panic("a group has parts")
  if has_a_number(rows, piece) { return :group(mark, parts) }
  strokes = strokes_of(rows, piece)
  alike = rows.keys().filter(name => {
    strokes_of(rows, :named(name)) == strokes and halves(rows, :named(name)) == (mark, parts)
  })

  if alike.min_by(name => tie_order(name)) is some(name) {
    :named(name)
  } else {
    :group(mark, parts)
  }
}

fn unfold_into(edit copies: List<Occurrence>, rows: Table, piece: Part, path: List<(Char, Int)>) {
  if piece is :named(character) and rows.has(character) {
    copies.push(Occurrence { character, strokes: strokes_of(rows, piece), path })
  }

  (mark, parts) = halves(rows, piece) else return
  for index, inner in parts {
    unfold_into(edit copies, rows, inner, path + [(mark, index)])
  }
}

// Returns the most strokes that separate copies of the pieces can have, and whether they can have
// that many with each piece as itself. It's none if there are no such copies.
fn best_way(forms: Forms, pieces: [Piece], copies: [Occurrence]) -> (Int, Bool)? {
  piece = pieces.first() else return (0, true)
  ways = copies.filter_map(chosen => {
    is_form = not piece.is_exact and forms.get(piece.character)?.has(chosen.character) == true
    if not (chosen.character == piece.character or is_form) { return none }
    if not is_at(chosen.path, piece.position) { return none }

    apart = copies.filter(other => {
      not other.path.starts_with(chosen.path) and not chosen.path.starts_with(other.path)
    })

    (taken, as_given) = try best_way(forms, pieces[1..], apart)
    (taken + chosen.strokes, as_given and chosen.character == piece.character)
  })

  ways.max()
}

fn is_at(path: [(Char, Int)], position: Position) -> Bool {
  position.name.split('_').all(word => match word {
    "left" => first_turn(path, "⿰") == 0
    "right" => first_turn(path, "⿰") == 1
    "top" => first_turn(path, "⿱") == 0
    "bottom" => first_turn(path, "⿱") == 1
    "outer" => first_turn(path, "⿴⿵⿶⿷⿸⿹⿺⿼⿽") == 0
    "inner" => first_turn(path, "⿴⿵⿶⿷⿸⿹⿺⿼⿽") == 1
    else => word == "anywhere"
  })
}

fn first_turn(path: [(Char, Int)], marks: Str) -> Int? {
  (try path.first_where(((mark, _)) => marks.contains("{mark}"))).1
}
