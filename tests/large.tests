import hanparts { Index, Loop, Match, Piece, Position }
import sim
import ../samples/made_up
import ../samples/shapes { Shape }
import ../samples/shorthand { numbered }
import ../samples/versions { pack_as, version_of }

// Returns a table in which each character is the one before it, above a 一.
fn tower(height: Int) -> Text {
  List.filled_by(height, n => "{numbered(n + 1)} ⿱{numbered(n)}一\n").join("") + "一 1\n"
}

// Returns a split that has some of the numbered characters.
fn side_by_side(numbers: [Int]) -> Text {
  if numbers.size == 1 { return "{numbered(numbers[0])}" }
  "⿰{side_by_side(numbers[..numbers.size / 2])}{side_by_side(numbers[numbers.size / 2..])}"
}

test "a table the size of Unicode packs small, and is searched in full" {
  set_time_limit(120s)
  sample = made_up.sample()
  bytes = hanparts.pack(sample.text)
  expect sample.size > 98_000 and bytes.size < 600_000

  // A part's line is above those that use it, so one pass down the text counts its copies.
  wanted = sample.radicals[0]
  var copies = Map<Char, Int>()
  for line in sample.text.lines() {
    symbols = line.char_list()
    in_parts = symbols[2..].sum(symbol => copies.get(symbol) else 0)
    copies[symbols[0]] = in_parts + Int(symbols[0] == wanted)
  }

  index = Index.load(bytes)
  for count in 0..=3 {
    matches = index.find(List.filled(count, Piece { character: wanted }))
    expect not matches.is_empty() and matches.is_sorted_by(each => each.remaining)
    expect matches.map(each => each.character).sorted()
      == copies.filter((_, found) => found >= count).keys().sorted()
  }
}

test "an index of a table the size of Unicode takes under a megabyte, in either version" {
  set_time_limit(120s)
  version = each(1, 2)
  bytes = pack_as(version, made_up.sample().text, spare: '\u{10ffff}')
  expect version_of(bytes) == u8(version)

  index = Index.load(bytes)
  var copies = List<Index>()
  expect 500_000 < sim.bytes_allocated(() => { copies.push(copy index) }) < 900_000

  // A copy has no spare room. This counts that too, and all that loading uses and frees.
  expect sim.bytes_allocated(() => { _ = Index.load(bytes) })
    < if version == 1 { 2_000_000 } else { 1_300_000 }
}

test "a table the size of Unicode with 500 lines of forms takes under a megabyte" {
  set_time_limit(120s)
  sample = made_up.sample()
  bytes = hanparts.pack(sample.text + sample.lines_of_forms(sample.parts[..2000]))
  expect bytes.size < 600_000

  index = Index.load(bytes)
  var copies = List<Index>()
  expect 500_000 < sim.bytes_allocated(() => { copies.push(copy index) }) < 950_000
  expect sim.bytes_allocated(() => { _ = Index.load(bytes) }) < 1_600_000
}

// Rule 6. Each index is held to the size that it has today, within README.md's range.
test "a table with many nested splits or no common radicals packs under a megabyte" {
  set_time_limit(120s)
  (shape, most_loaded) = each(
    (Shape { nested_share: 0.0, radical_count: 12_000 }, 1_500_000),
    (Shape { nested_share: 0.25, radical_count: 214 }, 2_100_000),
    (Shape { nested_share: 0.25, radical_count: 12_000 }, 2_400_000),
    (Shape { nested_share: 0.4, radical_count: 12_000 }, 2_900_000),
  )

  version = each(1, 2)
  bytes = pack_as(version, shapes.text(shape))
  expect version_of(bytes) == u8(version) and bytes.size < 1_000_000

  index = Index.load(bytes)
  expect index.find([]).size == 98_000 + Int(version == 1)
  var copies = List<Index>()
  expect 700_000
    < sim.bytes_allocated(() => { copies.push(copy index) })
    < if version == 1 { 1_300_000 } else { most_loaded }
}

// These would run out of time if each of the 16 million choices of forms were tried.
test "twelve pieces with three forms each are found in characters that have many of those" {
  var text = ""
  for n in 0..48 {
    text.add("{numbered(n)} {1 + n / 12 % 3}\n")
    if n < 12 {
      text.add("{numbered(n)} = {numbered(n + 12)} {numbered(n + 24)} {numbered(n + 36)}\n")
    }
  }

  text.add("甲 {side_by_side(List.filled_by(48, n => n))}\n")
  text.add("乙 {side_by_side(List.filled_by(48, n => n).filter(n => n % 12 != 11))}\n")
  text.add("丙 {side_by_side(List.filled_by(12, n => n) + List.filled_by(12, n => n + 36))}\n")
  expect Index.load(pack_as(each(1, 2), text))
      .find(List.filled_by(12, n => Piece { character: numbered(n) }))
    == [
      Match { character: '丙', remaining: 12 },
      Match { character: '甲', remaining: 48, in_another_form: true },
    ]
}

test "twelve pieces that share three forms are found in a character with many copies of those" {
  var text = ""
  for n in 0..3 { text.add("{numbered(n)} {1 + n}\n") }
  for n in 3..15 {
    text.add("{numbered(n)} 1\n{numbered(n)} = {numbered(0)} {numbered(1)} {numbered(2)}\n")
  }

  // The twelve largest of its fifteen copies leave three of one stroke.
  text.add("甲 {side_by_side(List.filled_by(15, n => n % 3))}\n")
  expect Index.load(pack_as(each(1, 2), text))
      .find(List.filled_by(12, n => Piece { character: numbered(n + 3) }))
    == [Match { character: '甲', remaining: 3, in_another_form: true }]
}

test "a piece may have 30,000 forms" {
  others = List.filled_by(30_000, n => numbered(n))
  text =
    others.map(form => "{form} 1\n").join("") + "一 1\n一 ={others.map(form => " {form}").join("")}"
  matches = Index.load(hanparts.pack(text)).find([Piece { character: '一' }])
  expect matches[0] == Match { character: '一', remaining: 0 }
  expect matches[1..]
    == others.map(character => Match { character, remaining: 0, in_another_form: true })
}

test "a piece is found under 100,000 characters" {
  set_time_limit(120s)
  index = Index.load(hanparts.pack(tower(100_000) + "{numbered(0)} 1"))
  matches = index.find([Piece { character: numbered(0), position: :top }])
  expect matches.size == 100_000
  expect matches.last() == Match { character: numbered(100_000), remaining: 100_000 }
}

test "a piece is found under 100,000 splits on one line" {
  set_time_limit(120s)
  index = Index.load(hanparts.pack("一 1\n口 3\n塔 {"⿱一".repeat(100_000)}口"))
  expect index.find([Piece { character: '口', position: :bottom }])
    == [Match { character: '塔', remaining: 100_000 }]
}

test "a loop of 100,000 characters is spelled out" {
  set_time_limit(120s)
  _ = hanparts.pack(tower(99_999) + "{numbered(0)} ⿰一{numbered(99_999)}") catch Loop(found) {
    // It starts on the table's first line, goes down to 0, and then down from the top.
    expect found.characters == List.filled_by(100_001, n => numbered((1 - n).floor_mod(100_000)))
    return
  }

  panic("the table was accepted")
}

test "two billion copies are counted without unfolding them" {
  marks = ['⿰', '⿱', '⿴']
  rows = List.filled_by(31, n => "{numbered(n + 1)} {marks[n % 3]}{numbered(n)}{numbered(n)}\n")
  index = Index.load(hanparts.pack(rows.join("") + "{numbered(0)} 1"))
  dot = Piece { character: numbered(0) }
  expect index.find(List.filled(1024, dot)).first()
    == Match { character: numbered(10), remaining: 0 }
  expect index.find(List.filled(1025, dot)).first()?.character == numbered(11)

  // Eleven copies need a character of sixteen, and that one has room for each position.
  everywhere = Position.all.map(position => Piece { ..dot, position })
  expect index.find(everywhere).map(each => each.character)
    == List.filled_by(28, n => numbered(n + 4))
}
