import ./source

fn nodes_of(text: Str) -> List<Node> { build(source.parse(text).entries) }

// Returns the nodes' names in order, with ? for one that has none.
fn names_of(text: Str) -> Text { nodes_of(text).map(node => "{node.name else '?'}").join("") }

test "a character has the strokes of its parts" {
  expect nodes_of("森 ⿱木林\n林 ⿰木木\n木 4").map(node => node.strokes) == [4, 8, 12]
}

test "nodes are in order of strokes, with everyday characters first and groups last" {
  expect names_of("森 ⿱木⿰木木\n㐀 8\n𠀀 8\n金 8\n京 8\n木 4") == "木京金𠀀㐀?森"
}

test "a group that several characters share is stored once" {
  expect names_of("木 4\n口 3\n森 ⿱木⿰木木\n啉 ⿰口⿰木木") == "口木?啉森"
}

test "a group that spells out a character is that character, at any depth" {
  table = "木 4\n口 3\n林 ⿰木木\n森 ⿱木⿰木木\na ⿰口⿱木林\nb ⿱⿱木⿰木木口"
  expect names_of(table) == "口木林森ab"
}

test "characters that split alike stay apart, and so do the groups that hold them" {
  expect names_of("一 1\n十 2\n土 ⿱十一\n士 ⿱十一\na ⿰一⿱土一\nb ⿰一⿱士一") == "一十土士??ab"
}

test "different enclosures of the same parts are different pieces" {
  expect names_of("a 1\nb ⿸aa\nc ⿰a⿺aa") == "ab?c"
}

test "a circled number is stored once, apart from the characters that have as many strokes" {
  expect names_of("一 1\n口 3\n不 ⿱一③\na ⿲③一③\nb ⿰③⿰一③") == "一口?不?ab"
}

test "a group that has a circled number is stored once, apart from a character that splits alike" {
  expect names_of("一 1\n不 ⿱一③\na ⿰一⿱一③\nb ⿳一一③") == "一?不?ab"
}

test "a character that's its own part is refused" {
  expect nodes_of("木 4\n林 ⿰木林") fails Loop { characters: ['林', '林'] }
}

test "a loop is spelled out through groups, without the characters that lead to it" {
  table = "口 3\n品 ⿱口甲\n甲 ⿰口⿱口乙\n乙 ⿴口丙\n丙 ⿲口口甲"
  expect nodes_of(table) fails Loop { characters: ['甲', '乙', '丙', '甲'] }
  expect "{Loop { characters: ['甲', '乙', '甲'] }}" == "a character contains itself: 甲 → 乙 → 甲"
}

test "strokes that add up to too many are refused" {
  expect nodes_of("a 4294967294\nb 1\nc ⿰ab").map(node => node.strokes).max() == max_strokes
  expect nodes_of("a 4294967295\nb 1\nc ⿰ab") fails TooManyStrokes { line: 3 }
}

type Letter = a | b | c | d | e

test "a table is refused just when it has a loop, and the loop is real" (
  rows: Map<Letter, (Letter, Letter, Letter)>,
) {
  var text = "", contains = Set<(Text, Text)>()
  for letter in Letter.all {
    if rows.get(letter) is some((x, y, z)) {
      text.add("{letter.name} ⿰{x.name}⿱{y.name}{z.name}\n")
      for inner in [x, y, z] { contains.add((letter.name, inner.name)) }
    } else {
      text.add("{letter.name} 1\n")
    }
  }

  // A table has no loop if taking away the letters whose parts are all gone leaves nothing.
  var left = Letter.all.map(letter => "{letter.name}")
  for _ in Letter.all {
    left = left.filter(outer => left.any(inner => contains.has((outer, inner))))
  }

  _ = nodes_of(text) catch Loop(found) {
    names = found.characters.map(character => "{character}")
    expect names.size >= 2 and names.first() == names.last()
    expect Set.of(names).size == names.size - 1
    for at in 1..names.size { expect contains.has((names[at - 1], names[at])) }
    return
  }

  expect left.is_empty()
}
