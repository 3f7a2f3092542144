// The other forms of a table's pieces, and the file that carries them.
//
// A table that has any is packed as version 3, whose body is, with each number in LEB128:
//
//   the number of pieces that have other forms
//   for each of those:  its code point, the number of its forms, and their code points
//   the whole file of the same table without its forms, which is version 1 or 2

import cursor { Cursor }
import leb128
import ./envelope { LoadError }
import ./graphs { Graph }
import ./meaning
import ./nodes
import ./search { Piece }
import ./source { Mistake }

pub const version: u8 = 3

pub type Forms { by_piece: Map<Char, List<Char>> = Map() }

pub fn Forms.new() -> Forms { Forms {} }

pub fn Forms.is_empty(self) -> Bool { @by_piece.is_empty() }

// Whether a piece's line has a form.
pub spec fn Forms.gives(self, piece: Char, form: Char) -> Bool {
  @by_piece.get(piece) is some(others) and others.has(form)
}

pub spec fn Forms.are_in(self, table: [meaning.Node]) -> Bool {
  every piece: Char {
    every form: Char {
      if @gives(piece, form) {
        meaning.is_listed(table, piece) and meaning.is_listed(table, form)
      }
    }
  }
}

// Whether a graph and some forms go together, as those that were loaded from one file do.
pub spec fn Forms.go_with(self, graph: Graph) -> Bool {
  graph.is_sound() and @are_in(graph.table())
}

// What each step of a search with forms may assume, once unknown pieces have been refused.
pub spec fn can_search(graph: Graph, forms: Forms, pieces: [Piece]) -> Bool {
  forms.go_with(graph) and meaning.are_listed(graph.table(), pieces)
}

// Returns a piece's other forms.
pub fn Forms.of(self, piece: Char) -> [Char] { @by_piece.get(piece) else [] }

// Returns the other forms that a search may find a piece in.
pub fn Forms.allowed_for(self, piece: Piece) -> [Char] {
  claim every form: Char {
    result.has(form) == (not piece.is_exact and @gives(piece.character, form))
  }

  if piece.is_exact { [] } else { @of(piece.character) }
}

// Whether a search may find a piece as some character.
pub fn Forms.allows(self, piece: Piece, character: Char) -> Bool {
  character == piece.character or @allowed_for(piece).has(character)
}

// Returns all that a search may find a piece as, starting with itself.
pub fn Forms.characters_for(self, piece: Piece) -> List<Char> {
  claim every character: Char { result.has(character) == @allows(piece, character) }

  [piece.character] + @allowed_for(piece)
}

// Adds a line of forms, unless it breaks a rule. `is_listed` says what has an ordinary line.
pub fn Forms.add(edit self, piece: Char, take others: List<Char>, is_listed: pure fn(Char) -> Bool)
    fails Mistake {
  claim every each: Char {
    every form: Char {
      if @gives(each, form) and not (old self).gives(each, form) {
        is_listed(each) and is_listed(form)
      }
    }
  }

  if others.is_empty() { fail :no_forms }
  if not is_listed(piece) { fail :no_ordinary_line(piece) }

  var seen = Set<Char>()
  for form in others {
    if not is_listed(form) { fail :no_ordinary_line(form) }
    if form == piece { fail :own_form(piece) }
    if seen.has(form) { fail :repeated_form(form) }
    seen.add(form)
  }

  if @by_piece.has(piece) { fail :second_line_of_forms(piece) }
  @by_piece[piece] = others
}

// Writes a table's file, given the one that it would have without its forms.
pub fn Forms.write(self, inner: [u8]) -> List<u8> {
  var out = envelope.begin(version)
  leb128.put(edit out, u64(@by_piece.size))
  for piece, others in @by_piece {
    leb128.put(edit out, u64(Int(piece)))
    leb128.put(edit out, u64(others.size))
    for form in others { leb128.put(edit out, u64(Int(form))) }
  }

  out.extend(inner)
  envelope.seal(out)
}

// A file that was made to pass its checksum is held to the same rules as a table's text.
pub fn load(file: [u8]) -> (Graph, Forms) fails LoadError {
  claim never panics
  claim terminates
  claim if succeeds { result.1.go_with(result.0) }

  (lines, inner) = read_lines(envelope.open(file, version)) catch cursor.Error(_) { fail :damaged }
  graph = graphs.load(inner) catch e {
    fail if e == :too_large { e } else { :damaged }
  }

  names = graph.names()

  var all = Forms()
  for (piece, others) in take lines {
    invariant all.are_in(graph.table())

    all.add(piece, others, name => names.has(u32(nodes.rank_of(name)))) catch _ { fail :damaged }
  }

  (graph, all)
}

// Returns each piece with its forms, and the rest of the body.
fn read_lines(body: [u8]) -> (List<(Char, List<Char>)>, [u8]) fails LoadError | cursor.Error {
  var input = cursor.new(body), lines = List<(Char, List<Char>)>()
  for _ in 0..input.varint_size() {
    piece = read_character(edit input)
    var others = List<Char>()
    for _ in 0..input.varint_size() { others.push(read_character(edit input)) }
    lines.push((piece, others))
  }

  (lines, input.rest)
}

fn read_character(edit input: Cursor) -> Char fails LoadError | cursor.Error {
  code = u32.of(input.varint_size()) else fail LoadError.damaged
  Char.of(code) else fail LoadError.damaged
}
