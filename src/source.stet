// Reads the text of a table. Each line has a character, and then its stroke count, its split
// or its other forms:
//
//   木 4
//   林 ⿰木木
//   森 ⿱木⿰木木  # A split may be nested.
//   不 ⿱一③      # A circled number needs no line.
//   心 = 忄 ⺗

import ./circled
import ./forms { Forms }
import ./layout { Layout }

pub const max_strokes = 0xffff_ffff

pub type Strokes = Int where 1 <= it <= max_strokes

// A split refers to its parts by their positions in the list that holds it.
pub data Split { layout: Layout, first: Size, second: Size }
pub type Shape = whole(Strokes) | split(Split)

// An entry with no name is a group, which is a split nested in another, or else a circled number.
pub data Entry { name: Char?, line: Int, shape: Shape }

// The entries are the characters in the table's order, and then those with no name.
pub data Source { entries: List<Entry>, forms: Forms }

pub type Mistake =
  | malformed
  | bad_stroke_count
  | repeated(Char)
  | unlisted(Char)
  | unsupported_mark(Char)
  | too_few_parts
  | too_many_parts
  | no_forms
  | several_characters
  | no_ordinary_line(Char)
  | repeated_form(Char)
  | own_form(Char)
  | second_line_of_forms(Char)

// Lines are numbered from 1.
pub data BadLine { line: Int, mistake: Mistake }

BadLine is Shown {
  fn text(self) -> Text {
    reason = match @mistake {
      :malformed => "expected one character, a space, and either a stroke count or a split"
      :bad_stroke_count => "a stroke count is a whole number from 1 to {max_strokes}"
      :repeated(character) => "{character} already has a line"
      :unlisted(character) => "the part {character} has no line of its own"
      :unsupported_mark(mark) => "{mark} isn't supported, as it doesn't split a character"
      :too_few_parts => "the split has too few parts"
      :too_many_parts => "the split has too many parts"
      :no_forms => "expected one or more forms after the ="
      :several_characters => "a piece and each of its forms are one character, with spaces between"
      :no_ordinary_line(character) => "{character} has no line that gives its strokes or its split"
      :repeated_form(form) => "the form {form} is named twice"
      :own_form(piece) => "{piece} can't be a form of itself"
      :second_line_of_forms(piece) => "{piece} already has a line of forms"
    }

    "line {@line}: {reason}"
  }
}

pub spec fn Shape.has_part(self, inner: Int) -> Bool {
  self is :split(split) and (split.first == inner or split.second == inner)
}

pub spec fn Shape.is_below(self, end: Int) -> Bool {
  if self is :split(split) { split.first < end and split.second < end }
}

// Each part has an entry, and a group only holds earlier entries.
pub spec fn are_entries(entries: [Entry]) -> Bool {
  every at, entry in entries {
    entry.shape.is_below(if entry.name is none { at } else { entries.size })
  }
}

spec fn are_unnamed(entries: [Entry], start: Int) -> Bool {
  every at, entry in entries { entry.name is none and entry.shape.is_below(start + at) }
}

pub fn parse(text: Str) -> Source fails BadLine {
  claim never panics
  claim terminates
  claim if succeeds { are_entries(result.entries) }

  plain = plain_text(text)

  // A part may be listed after a character that uses it, so all of the names are read first.
  var rows = Map<Char, Row>(), lines_of_forms = List<FormsRow>()
  for index, content in plain.lines() {
    line = index + 1
    words = words_of(content)
    if gives_forms(words) {
      lines_of_forms.push(FormsRow { line, piece: words[0], others: copy words[2..] })
      continue
    }

    (name, description) = read_line(words, line) else continue
    if rows.has(name) { fail BadLine { line, mistake: :repeated(name) } }
    rows[name] = Row { line, description }
  }

  var characters = List<Entry>(), unnamed = List<Entry>()
  for name, row in rows {
    invariant every entry in characters {
      entry.name is not none and entry.shape.is_below(rows.size + unnamed.size)
    }

    characters.push(Entry { name, line: row.line, shape: read_shape(row, rows, edit unnamed) })
  }

  characters.append(unnamed)
  Source { entries: characters, forms: read_forms(lines_of_forms, rows) }
}

// Returns a table's text without its lines of forms.
pub fn without_forms(text: Str) -> Text {
  // The first line is left blank, or a name there could be taken for a byte order mark.
  var rest = "\n"
  for content in plain_text(text).lines() {
    if not gives_forms(words_of(content)) { rest.add("{content}\n") }
  }

  rest
}

fn words_of(content: Str) -> List<Str> { content.cut('#').0.words().list() }

fn gives_forms(words: [Str]) -> Bool { words.get(1) == "=" }

type FormsRow { line: Int, piece: Str, others: List<Str> }

fn read_forms(lines: [FormsRow], rows: Map<Char, Row>) -> Forms fails BadLine {
  var all = Forms()
  for FormsRow { line, piece, others } in lines {
    all.add(
      character_of(piece),
      others.map(word => character_of(word)),
      name => rows.has(name),
    ) catch mistake {
      fail BadLine { line, mistake }
    }
  }

  all
}

fn character_of(word: Str) -> Char fails Mistake {
  [character] = word.char_list() else fail :several_characters
  character
}

// Returns a text with ASCII's spaces, and LF for each line ending. A Chinese keyboard types a wide
// space, and some editors begin a file with a byte order mark. This drops one mark, and `Str.lines`
// then drops a second if there is one, so forest/rows.stet drops two.
fn plain_text(text: Str) -> Text {
  var plain = text.trim_prefix("\u{feff}").replace("\u{3000}", " ").replace("\r\n", "\n")
  for ending in ["\r", "\u{85}", "\u{2028}", "\u{2029}"] { plain = plain.replace(ending, "\n") }
  plain
}

type Row { line: Int, description: Str }

// Returns a line's character and its description, or none if it's blank.
fn read_line(words: [Str], line: Int) -> (Char, Str)? fails BadLine {
  if words.is_empty() { return none }
  [word, description] = words else fail BadLine { line, mistake: :malformed }
  [name] = word.char_list() else fail BadLine { line, mistake: :malformed }
  if layout.is_mark(name) { fail BadLine { line, mistake: :malformed } }
  (name, description)
}

fn read_shape(row: Row, rows: Map<Char, Row>, edit unnamed: List<Entry>) -> Shape fails BadLine {
  proved require are_unnamed(unnamed, rows.size)
  claim never panics
  claim if succeeds {
    are_unnamed(unnamed, rows.size)
      and unnamed.size >= old unnamed.size
      and result.is_below(rows.size + unnamed.size)
  }

  symbols = row.description.char_list()
  match symbols.first() {
    some(first) if layout.is_mark(first) =>
      :split(read_split(symbols, row.line, rows, edit unnamed))
    some('0'..='9' | '-') => :whole(read_strokes(row))
    else => fail BadLine { line: row.line, mistake: :malformed }
  }
}

fn read_strokes(row: Row) -> Strokes fails BadLine {
  if row.description.to_int() is some(count) and 1 <= count <= max_strokes { return count }
  fail BadLine { line: row.line, mistake: :bad_stroke_count }
}

// Reads a split from its end, with a stack in place of recursion, so that any depth is safe.
fn read_split(symbols: [Char], line: Int, rows: Map<Char, Row>, edit unnamed: List<Entry>) -> Split
    fails BadLine {
  proved require are_unnamed(unnamed, rows.size),
    symbols.first() is some(first) and layout.is_mark(first)
  claim never panics
  claim if succeeds {
    are_unnamed(unnamed, rows.size)
      and unnamed.size >= old unnamed.size
      and max(result.first, result.second) < rows.size + unnamed.size
  }

  var parts = List<Size>()
  for at, symbol in reverse symbols {
    invariant are_unnamed(unnamed, rows.size)
      and every each in parts { each < rows.size + unnamed.size }
    invariant at > 0 or unnamed.last()?.shape is some(:split(_))

    if not layout.is_mark(symbol) {
      parts.push(read_part(symbol, line, rows, edit unnamed))
      continue
    }

    (kind, count) = layout.of_mark(symbol)
      else fail BadLine { line, mistake: :unsupported_mark(symbol) }
    if parts.size < count { fail BadLine { line, mistake: :too_few_parts } }

    // Three parts in a row are stored as the first, beside a group of the other two.
    start = parts.size - count
    var second = parts[start]
    for first in parts[start + 1..] {
      unnamed.push(Entry { name: none, line, shape: :split(Split { layout: kind, first, second }) })
      second = rows.size + unnamed.size - 1
    }

    parts.truncate(start)
    parts.push(second)
  }

  if parts.size > 1 { fail BadLine { line, mistake: :too_many_parts } }

  // The last group is the whole character.
  some(Entry { shape: :split(split), .. }) = unnamed.pop() else panic("a split begins with a mark")
  split
}

// Returns the position of a part's entry. A circled number that has no line is given a new one.
fn read_part(symbol: Char, line: Int, rows: Map<Char, Row>, edit unnamed: List<Entry>) -> Size
    fails BadLine {
  claim succeeds == (rows.has(symbol) or symbol is '①'..='⑳')
  claim if rows.has(symbol) {
    unnamed == old unnamed and succeeds and result == rows.position(symbol)
  }

  claim if succeeds and not rows.has(symbol) {
    result == rows.size + old unnamed.size
      and unnamed == old unnamed + [Entry { name: none, line, shape: :whole(Int(symbol) - 0x245f) }]
  }

  if rows.position(symbol) is some(at) { return at }
  strokes = circled.strokes_of(symbol) else fail BadLine { line, mistake: :unlisted(symbol) }
  unnamed.push(Entry { name: none, line, shape: :whole(strokes) })
  rows.size + unnamed.size - 1
}
