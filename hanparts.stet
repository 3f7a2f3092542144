// Finds Chinese characters from the pieces that they're built of.
//
// `pack` turns a table of splits into a small file, `Index.load` reads one, and `Index.find`
// searches it. README.md describes the table.

pub module

import ./src/any_form
import ./src/envelope
import ./src/forest/rows
import ./src/forest/writer
import ./src/form_meaning
import ./src/forms { Forms }
import ./src/graphs { Graph }
import ./src/meaning
import ./src/nodes
import ./src/search
import ./src/source
import ./src/spots
import ./src/uplinks/uplinks

pub type Piece = search.Piece
pub type Position = spots.Position
pub type Match = search.Match

// Why a table is refused.
pub type BadLine = source.BadLine
pub type Mistake = source.Mistake
pub type Loop = nodes.Loop
pub type TooManyStrokes = nodes.TooManyStrokes

// Why a packed file or a search is refused.
pub type LoadError = envelope.LoadError
pub type UnknownPiece = search.UnknownPiece

// Checks a table, and returns it packed, as bytes to save or embed.
pub fn pack(text: Str) -> List<u8> fails BadLine | Loop | TooManyStrokes {
  // No table crashes or hangs the packing.
  claim never panics except ["deep recursion"]
  claim terminates

  // A loop that's shown is really there.
  claim if fails Loop(found) {
    source.parse(text) returns parsed and nodes.spells_a_loop(parsed.entries, found)
  }

  // A table with a loop is refused by whichever reader has the last word. `rows.no_loop_is_taken`
  // says that there's none in what the quick reader takes.
  claim if rows.read(text) returns none and source.parse(text) returns parsed {
    nodes.has_a_loop(parsed.entries) == fails Loop
  }

  if writer.pack(text) is some(file) { return file }

  parsed = source.parse(text)
  graph = nodes.build(parsed.entries)
  if parsed.forms.is_empty() { return uplinks.write(graph) }

  // The quick reader gives up on a line of forms, but the rest may still fit version 2.
  parsed.forms.write(writer.pack(source.without_forms(text)) else uplinks.write(graph))
}

// A table that's ready to search. A search doesn't change it, so tasks can share one.
pub type Index { graph: Graph, forms: Forms }
  claim @graph.is_sound() and @forms.are_in(@graph.table())

// The characters that an index holds, and how they split.
spec fn Index.table(self) -> [meaning.Node] { @graph.table() }

// Reads what `pack` returned. The index doesn't need the bytes afterward.
pub fn Index.load(bytes: [u8]) -> Index fails LoadError {
  // No file, however it was damaged or forged, crashes or hangs the loading.
  claim never panics
  claim terminates

  if not envelope.has_version(bytes, forms.version) {
    return Index { graph: graphs.load(bytes), forms: Forms() }
  }

  (graph, all) = forms.load(bytes)
  Index { graph, forms: all }
}

// Returns the characters that have a separate copy of each piece, as itself or in another of its
// forms, with the fewest remaining strokes first. With a limit, it returns the start of that list,
// and usually does less work.
pub fn Index.find(self, pieces: [Piece], limit: Size? = none) -> List<Match> fails UnknownPiece {
  // No search crashes or hangs, whatever file was loaded.
  claim never panics except ["deep recursion"]
  claim terminates

  // A search is refused just when one of its pieces isn't in the table.
  claim succeeds == every piece in pieces { meaning.is_listed(@table(), piece.character) }

  // It keeps to its limit.
  claim if succeeds and limit is some(most) { result.size <= most }

  // It shows just the characters that have the pieces, in any of their forms, each once with its
  // fewest strokes left, and in order. These are rules 1 to 4, and 8.
  claim if succeeds {
    form_meaning.is_answer(@table(), @forms, pieces, limit, result)
  }

  // If no piece may be in another form, the forms play no part in the answer. This is rule 9.
  claim if succeeds
      and every piece in pieces { piece.is_exact or @forms.of(piece.character).is_empty() } {
    meaning.is_answer(@table(), pieces, limit, result)
  }

  any_form.find(@graph, @forms, pieces, limit)
}

// No character is listed twice.
pub proof fn each_is_listed_once(index: Index, pieces: [Piece], limit: Size?) {
  claim if index.find(pieces, limit) returns list { list.all_distinct(found => found.character) }
}

// A short list is the start of the full one.
pub proof fn short_list_is_the_start(index: Index, pieces: [Piece], limit: Size) {
  claim if index.find(pieces, limit) returns short and index.find(pieces, none) returns full {
    short == full[..min(limit, full.size)]
  }

  if index.find(pieces, limit) returns short and index.find(pieces, none) returns full {
    form_meaning.short_is_start(index.table(), index.forms, pieces, limit, short, full)
  }
}

// Whatever file was loaded, no character has two nodes or is inside itself, and each has the
// strokes of its parts.
pub proof fn index_has_a_table(index: Index) {
  claim meaning.is_table(index.table())

  index.graph.has_a_table()
}
