import random
import ../nodes { Node }
import ../source { Split }

// Returns what `nodes.build` should.
fn graph_of(text: Str) -> List<Node>? {
  Table { rows, order } = try read(text)
  place = Map.of_pairs(List.filled_by(order.size, at => (order[at], at)))
  order.map(at => {
    row = rows[at]
    var node = Node { name: none, strokes: row.strokes, split: none }
    if row.rank != unnamed_rank { node.name = nodes.character_at(row.rank) }
    if row.kind == :split {
      node.split = Split { layout: row.layout, first: place[row.first], second: place[row.second] }
    }

    node
  })
}

// Spells out each node, since the two readers may put groups of the same strokes in another order.
fn spelled(graph: [Node]) -> List<Text> {
  var lines = List<Text>()
  for node in graph {
    parts = node.split.map(split => "{split.layout.mark}{lines[split.first]}{lines[split.second]}")
    lines.push("({node.name else '?'} {node.strokes} {parts else ""})")
  }

  lines.sorted() + graph.map(node => "{node.name else '?'}")
}

fn plain_graph_of(text: Str) -> List<Node>? {
  graph = nodes.build(source.parse(text).entries) catch _ { return none }
  if graph.any(node => node.strokes > max_strokes) { return none }
  graph
}

const sample = "\u{feff}# Trees\r\n\r\n 木\t4 # wood\n森\u{3000}⿱木⿰木木\n林 ⿰木木\n𣏟 ⿰木木#\n"
  + "é ⿲a⿳木a⿴aa⿰木木\na 02\n㐀 ⿰⿱木⿰木木⿴aa"

// ② has a line, and ③ is in a group that's written like 不. Each of the others has a character's
// strokes.
const circled_sample = "不 ⿱一③ # ④\n甲 ⿲①⿱一③⿰①①\n一 1\n② 2\n口 3\n乙 ⿰⿰①①⿴②⑳\n木 20"

test "a table with slips is read just when `source` takes it, and to the same graph" {
  (original, more) = each((sample, ""), (circled_sample, "①②③⑳⓪㉑"))
  symbols =
    " \t\n\r\u{b}\u{c}\u{3000}、#09-+_a木林森𣏟⿰⿱⿲⿳⿽⿾㇯\u{0}\u{feff}\u{10ffff}".char_list()
      + "\u{85}\u{2028}\u{2029}{more}".char_list()
  var rng = random.new(1), accepted = 0
  for _ in 0..5000 {
    var changed = original.char_list()
    for _ in 0..rng.below(3) {
      at = rng.below(changed.size)
      if rng.chance(0.6) { changed.remove(at) }
      if rng.chance(0.8) { changed.insert(at, symbols[rng.below(symbols.size)]) }
    }

    text = changed.map(symbol => "{symbol}").join("")
    expected = plain_graph_of(text).map(graph => spelled(graph))
    expect graph_of(text).map(graph => spelled(graph)) == expected
    accepted += Int(expected is not none)
  }

  expect 2000 < accepted < 4000
}

test "the quick reader gives up on a loop, and beyond 255 strokes" {
  expect read("a 1\nb ⿰cc\nc ⿰bb") is none
  expect read("a 254\nb 1\nc ⿰ab") is not none
  expect read("a 255\nb 1\nc ⿰ab") is none and read("a 256") is none
}
