// Turns a table's entries into a graph with one node for each distinct piece.

import graph { Graph }
import ./source { Entry, Split, Strokes, max_strokes }

// A group has no name, and a piece that's whole has no split.
pub data Node { name: Char?, strokes: Strokes, split: Split? }

// Each character has the next as a part, and the last is the first again.
pub data Loop { characters: List<Char> }

Loop is Shown {
  fn text(self) -> Text {
    "a character contains itself: {@characters.map(character => "{character}").join(" → ")}"
  }
}

pub data TooManyStrokes { line: Int }

TooManyStrokes is Shown {
  fn text(self) -> Text {
    "line {@line}: the parts add up to over {max_strokes} strokes"
  }
}

pub const code_points = 0x11_0000
const first_everyday = 0x4e00

pub type Rank = Int where 0 <= it < code_points

// Characters with as many strokes as each other are ordered by rank. That's Unicode's order, turned
// to begin at 一, so that its main block comes before the rare characters of Extension A.
pub fn rank_of(character: Char) -> Rank {
  claim character_at(result) == character

  (Int(character) + code_points - first_everyday) % code_points
}

pub fn character_at(rank: Rank) -> Char? { Char.of(u32((rank + first_everyday) % code_points)) }

// Returns the nodes in order of strokes, and then of rank, with groups after characters. A part has
// fewer strokes than what holds it, so it always comes earlier.
pub fn build(entries: [Entry]) -> List<Node> fails Loop | TooManyStrokes {
  tested claim if succeeds {
    every at, node in result {
      if node.split is some(Split { first, second, .. }) {
        first < at
          and second < at
          and node.strokes == result[first].strokes + result[second].strokes
      }
    }
  }

  strokes = count_strokes(entries)
  var order = List.filled_by(entries.size, at => at)
  order.sort_by_int(at => {
    rank = if entries[at].name is some(name) { rank_of(name) } else { code_points }
    strokes[at] * (code_points + 1) + rank
  })

  var nodes = List<Node>(), node_of = List<Size>.filled(entries.size, 0)
  var first_with = Map<Split, Size>()
  for at in order {
    name = entries[at].name
    var split: Split? = none
    if entries[at].shape is :split(parts) {
      shared = Split { ..parts, first: node_of[parts.first], second: node_of[parts.second] }
      first = first_with.get_or_insert(shared, nodes.size)

      // A group is the character or the earlier group that has its split. Two characters stay apart
      // even if they split alike, as 土 and 士 do.
      if name is none and first < nodes.size {
        node_of[at] = first
        continue
      }

      split = shared
    }

    node_of[at] = nodes.size
    nodes.push(Node { name, strokes: strokes[at], split })
  }

  nodes
}

fn count_strokes(entries: [Entry]) -> List<Strokes> fails Loop | TooManyStrokes {
  var strokes = List<Strokes>.filled(entries.size, 1)
  for at in parts_first(entries) {
    strokes[at] = match entries[at].shape {
      :whole(count) => count
      :split(split) => Strokes.of(strokes[split.first] + strokes[split.second])
        else fail TooManyStrokes { line: entries[at].line }
    }
  }

  strokes
}

// Returns the positions of the entries, with each one after its parts.
fn parts_first(entries: [Entry]) -> List<u32> fails Loop {
  parts = Graph.of(entries, (edit edges, entry) => {
    if entry.shape is :split(split) { edges.add_all([split.first, split.second]) }
  })

  parts.reverse_toposort() catch cycle {
    // Groups only nest inside one line, so a cycle always passes through a character.
    characters = cycle.nodes.filter_map(at => entries[at].name)
    fail Loop { characters: characters + characters.first_items(1) }
  }
}
