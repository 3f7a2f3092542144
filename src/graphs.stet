// A table's characters and their splits, whichever way they were packed.

import ./envelope { LoadError }
import ./forest/finder
import ./forest/forest { Forest }
import ./forest/loader
import ./forest/tables
import ./meaning
import ./nodes
import ./ranks { Ranks }
import ./search { Match, Piece, UnknownPiece }
import ./source { Strokes }
import ./uplinks/sweep
import ./uplinks/uplinks { Uplinks }

pub type Graph = ordinary(Forest) | general(Uplinks)

pub spec fn Graph.is_sound(self) -> Bool {
  match self {
    :ordinary(graph) => graph.is_sound()
    :general(graph) => graph.is_sound()
  }
}

pub spec fn Graph.table(self) -> [meaning.Node] {
  match self {
    :ordinary(graph) => tables.table_of(graph)
    :general(graph) => graph.table()
  }
}

pub fn load(file: [u8]) -> Graph fails LoadError {
  claim never panics
  claim terminates
  claim if succeeds { result.is_sound() }

  if envelope.has_version(file, forest.version) {
    :ordinary(loader.load(file))
  } else {
    :general(uplinks.load(file))
  }
}

// Returns the ranks of the table's characters.
pub fn Graph.names(self) -> Ranks {
  proved require @is_sound()
  claim never panics
  claim every name: Char {
    result.has(u32(nodes.rank_of(name))) == meaning.is_listed(@table(), name)
  }

  var names = Ranks()
  match self {
    :ordinary(graph) => {
      for at, label in graph.labels {
        invariant has_first_names(names, @table(), at)

        names.add(forest.rank_of(label))
      }
    }
    :general(graph) => {
      for node in 0..graph.node_count() {
        invariant has_first_names(names, @table(), node)

        if graph.describe(node) is some((name, _)) { names.add(u32(nodes.rank_of(name))) }
      }
    }
  }

  names
}

spec fn has_first_names(names: Ranks, table: [meaning.Node], count: Int) -> Bool {
  every name: Char {
    names.has(u32(nodes.rank_of(name)))
      == any at in 0..min(count, table.size) { table[at].name == name }
  }
}

// Returns the strokes of a character that's in the table.
pub fn Graph.strokes_of(self, character: Char) -> Strokes {
  proved require @is_sound(), meaning.is_listed(@table(), character)
  claim never panics
  claim result == meaning.strokes_of(@table(), character)

  proof @has_a_table()

  strokes: Int? = match self {
    :ordinary(graph) => graph.label_of(character).map(label => Int(forest.strokes_of(label)))
    :general(graph) => graph.find(character)?.1
  }

  strokes else panic("it's in the table")
}

// Returns roughly the percentage of the table that has a character, for guessing at a search's
// time.
pub fn Graph.percent_with(self, character: Char) -> Int fails UnknownPiece {
  proved require @is_sound(), meaning.is_listed(@table(), character)
  claim never panics
  claim succeeds and 0 <= result <= 100

  (count, total) = match self {
    :ordinary(graph) => (graph.count_above(character), graph.labels.size)
    :general(graph) => (sweep.find(graph, [Piece { character }], none).size, graph.node_count())
  }

  if count >= total { 100 } else { 100 * count / total }
}

// Returns the characters that have each piece as itself.
pub fn Graph.find(self, pieces: [Piece], limit: Size?) -> List<Match> fails UnknownPiece {
  proved require @is_sound()
  claim never panics except ["deep recursion"]
  claim terminates
  claim succeeds == every piece in pieces { meaning.is_listed(@table(), piece.character) }
  claim if succeeds { meaning.is_answer(@table(), pieces, limit, result) }

  match self {
    :ordinary(graph) => finder.find(graph, pieces, limit)
    :general(graph) => sweep.find(graph, pieces, limit)
  }
}

pub proof fn Graph.has_a_table(self) {
  require @is_sound()
  claim meaning.is_table(@table())

  if self is :ordinary(graph) { tables.is_a_table(graph) }
  if self is :general(graph) { uplinks.is_a_table(graph.entries) }
}
