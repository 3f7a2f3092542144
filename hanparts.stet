// Finds Chinese characters from the pieces that they're built of.
//
// `pack` turns a table of splits into a small file, `Index.load` reads one, and `Index.find`
// searches it. README.md describes the table.

pub module

import ./src/envelope
import ./src/forest/finder
import ./src/forest/forest { Forest }
import ./src/forest/loader
import ./src/forest/writer
import ./src/nodes
import ./src/packed { Packed }
import ./src/search
import ./src/source
import ./src/spots

pub type Piece = search.Piece
pub type Position = spots.Position
pub type Match = search.Match

// Why a table is refused.
pub type BadLine = source.BadLine
pub type Mistake = source.Mistake
pub type Loop = nodes.Loop
pub type TooManyStrokes = nodes.TooManyStrokes

// Why a packed file or a search is refused.
pub type LoadError = envelope.LoadError
pub type UnknownPiece = search.UnknownPiece

// Checks a table, and returns it packed, as bytes to save or embed.
pub fn pack(text: Str) -> List<u8> fails BadLine | Loop | TooManyStrokes {
  writer.pack(text) else packed.write(nodes.build(source.parse(text)))
}

// A table that's ready to search. A search doesn't change it, so tasks can share one.
pub type Index { graph: Graph }
  claim if @graph is :ordinary(graph) { graph.is_sound() }

type Graph = ordinary(Forest) | general(Packed)

// Reads what `pack` returned. The index doesn't need the bytes afterward.
pub fn Index.load(bytes: [u8]) -> Index fails LoadError {
  // No file, however it was damaged or forged, crashes or hangs the loading.
  claim never panics
  claim terminates

  if envelope.has_version(bytes, forest.version) {
    Index { graph: :ordinary(loader.load(bytes)) }
  } else {
    Index { graph: :general(packed.load(bytes)) }
  }
}

// Returns the characters that have a separate copy of each piece, with the fewest remaining strokes
// first. With a limit, it returns the start of that list, and does less work.
pub fn Index.find(self, pieces: [Piece], limit: Size? = none) -> List<Match> fails UnknownPiece {
  match @graph {
    :ordinary(graph) => finder.find(graph, pieces, limit)
    :general(graph) => search.find(graph, pieces, limit)
  }
}
