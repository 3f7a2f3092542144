// A table's characters and their splits, in either version of the format that holds those.
//
// Version 2 is the faster, and a table gets it if it's within the bounds in forest/forest.stet.
// Version 1 takes any table, and is in uplinks/. Version 3 only adds forms to one of them, and is
// in forms.stet.

import ./envelope { LoadError }
import ./forest/finder
import ./forest/forest { Forest }
import ./forest/loader
import ./forest/tables
import ./meaning
import ./nodes
import ./ranks { Ranks }
import ./search { Match, Piece, UnknownPiece }
import ./source { Strokes }
import ./uplinks/sweep
import ./uplinks/uplinks { Uplinks }

pub type Graph = version_1(Uplinks) | version_2(Forest)

pub spec fn Graph.is_sound(self) -> Bool {
  match self {
    :version_1(graph) => graph.is_sound()
    :version_2(graph) => graph.is_sound()
  }
}

pub spec fn Graph.table(self) -> [meaning.Node] {
  match self {
    :version_1(graph) => graph.table()
    :version_2(graph) => tables.table_of(graph)
  }
}

pub fn load(file: [u8]) -> Graph fails LoadError {
  claim never panics
  claim terminates
  claim if succeeds { result.is_sound() }

  if envelope.has_version(file, forest.version) {
    :version_2(loader.load(file))
  } else {
    :version_1(uplinks.load(file))
  }
}

// Returns the ranks of the table's characters.
pub fn Graph.names(self) -> Ranks {
  proved require @is_sound()
  claim never panics
  claim every name: Char {
    result.has(u32(nodes.rank_of(name))) == meaning.is_listed(@table(), name)
  }

  var names = Ranks()
  match self {
    :version_1(graph) => {
      for node in 0..graph.node_count() {
        invariant has_first_names(names, @table(), node)

        if graph.describe(node) is some((name, _)) { names.add(u32(nodes.rank_of(name))) }
      }
    }
    :version_2(graph) => {
      for at, label in graph.labels {
        invariant has_first_names(names, @table(), at)

        names.add(forest.rank_of(label))
      }
    }
  }

  names
}

spec fn has_first_names(names: Ranks, table: [meaning.Node], count: Int) -> Bool {
  every name: Char {
    names.has(u32(nodes.rank_of(name)))
      == any at in 0..min(count, table.size) { table[at].name == name }
  }
}

// Returns the strokes of a character that's in the table.
pub fn Graph.strokes_of(self, character: Char) -> Strokes {
  proved require @is_sound(), meaning.is_listed(@table(), character)
  claim never panics
  claim result == meaning.strokes_of(@table(), character)

  proof @has_a_table()

  strokes: Int? = match self {
    :version_1(graph) => graph.find(character)?.1
    :version_2(graph) => graph.label_of(character).map(label => Int(forest.strokes_of(label)))
  }

  strokes else panic("it's in the table")
}

// Returns roughly the percentage of the table that has a character, for guessing at a search's
// time.
pub fn Graph.percent_with(self, character: Char) -> Int fails UnknownPiece {
  proved require @is_sound(), meaning.is_listed(@table(), character)
  claim never panics
  claim succeeds and 0 <= result <= 100

  (count, total) = match self {
    :version_1(graph) => (sweep.find(graph, [Piece { character }], none).size, graph.node_count())
    :version_2(graph) => (graph.count_above(character), graph.labels.size)
  }

  if count >= total { 100 } else { 100 * count / total }
}

// Returns the characters that have each piece as itself.
pub fn Graph.find(self, pieces: [Piece], limit: Size?) -> List<Match> fails UnknownPiece {
  proved require @is_sound()
  claim never panics except ["deep recursion"]
  claim terminates
  claim succeeds == every piece in pieces { meaning.is_listed(@table(), piece.character) }
  claim if succeeds { meaning.is_answer(@table(), pieces, limit, result) }

  match self {
    :version_1(graph) => sweep.find(graph, pieces, limit)
    :version_2(graph) => finder.find(graph, pieces, limit)
  }
}

pub proof fn Graph.has_a_table(self) {
  require @is_sound()
  claim meaning.is_table(@table())

  if self is :version_1(graph) { uplinks.is_a_table(graph.entries) }
  if self is :version_2(graph) { tables.is_a_table(graph) }
}
