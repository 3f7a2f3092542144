// A table can give a piece's other forms, and a search then finds those too.

import codec
import hanparts { BadLine, Index, Loop, Mistake, Piece, UnknownPiece }
import ../samples/shorthand { any_form, exact }
import ../samples/versions { text_for, version_of }
import ./helpers { found_in, packed }

// 囗 is the enclosure, and 口 is the mouth.
const ordinary_lines = "人 2,亻 2,入 2,口 3,囗 3,氵 3,木 4,水 4,玉 5,白 5,"
  + "从 ⿰人人,休 ⿰亻木,呆 ⿱口木,杏 ⿱木口,困 ⿴囗木,保 ⿰亻呆,"
  + "国 ⿴囗玉,回 ⿴囗口,沐 ⿰氵木,泉 ⿱白水,泊 ⿰氵白,湶 ⿰氵泉,"

const lines_of_forms = "人 = 亻,水 = 氵,口 = 囗,"

test "a bad line of forms is refused, with its number and a reason" {
  cases: List<(Str, Mistake, Str)> = [
    ("木 =", :no_forms, "expected one or more forms after the ="),
    ("木 = # 人", :no_forms, "expected one or more forms after the ="),
    (
      "木 = 人入",
      :several_characters,
      "a piece and each of its forms are one character, with spaces between",
    ),
    (
      "木水 = 人",
      :several_characters,
      "a piece and each of its forms are one character, with spaces between",
    ),
    ("木 = 朩", :no_ordinary_line('朩'), "朩 has no line that gives its strokes or its split"),
    ("朩 = 木", :no_ordinary_line('朩'), "朩 has no line that gives its strokes or its split"),
    ("木 = 人 人", :repeated_form('人'), "the form 人 is named twice"),
    ("木 = 木", :own_form('木'), "木 can't be a form of itself"),
    ("人 = 入", :second_line_of_forms('人'), "人 already has a line of forms"),
  ]

  for (content, mistake, reason) in cases {
    expect packed(ordinary_lines + lines_of_forms + content) fails BadLine { line: 26, mistake }
    expect "{BadLine { line: 26, mistake }}" == "line 26: {reason}"
  }
}

test "a line of forms may stand anywhere, and be laid out as others are" {
  expect hanparts.pack("\u{feff}心\t=\u{3000}忄  ⺗ # 小\r心 4\u{2028}忄 3\r\n⺗ 4")
    == packed("心 4,忄 3,⺗ 4,心 = 忄 ⺗")
}

test "a table's forms leave the rest of it packed as it was" {
  rest = each(ordinary_lines, text_for(1, ordinary_lines), "\u{feff} 1," + ordinary_lines)
  file = packed(lines_of_forms + rest)
  expect version_of(file) == 3 and file[..file.size - 4].ends_with(packed("," + rest))
  expect Index.load(file).find([]) == Index.load(packed("," + rest)).find([])
}

test "a table without forms packs to the bytes that it did before there were any" {
  expect codec.hex(packed("一 1 # = 丨,二 ⿱一一"))
    == "68616e706172747302010101020001000100006204000000000000040034893d3f"
  expect codec.hex(packed("一 128,二 ⿱一一"))
    == "68616e706172747301028001000101020a03800200019802b2c07eed"
}

test "= can still be a character's name" {
  expect Index.load(packed("= 2,≠ ⿻=/,/ 1,/ = =,= = ≠")).find([]).size == 3
}

test "forms don't hide a loop" {
  expect packed("甲 = 乙,甲 ⿰乙乙,乙 ⿰甲甲") fails Loop { characters: ['甲', '乙', '甲'] }
}

fn found(pieces: [Piece], limit: Size? = none, more: Str = "") -> Text {
  found_in(ordinary_lines + lines_of_forms + more, pieces, limit)
}

test "a piece is found in its other forms, unless it's exact" {
  expect found(any_form("人木")) == "休 0*, 保 3*"
  expect found(exact("人") + any_form("木")) == "" and found(exact("人木")) == ""
  expect found(any_form("口玉")) == "国 0*"
}

test "a piece's parts don't change form" { expect found(any_form("呆")) == "呆 0, 保 2" }

test "the copy that's found sets the strokes left, and has to be in the position" {
  expect found(any_form("水")) == "水 0, 氵 0*, 沐 4*, 泉 5, 泊 5*, 湶 8"
  expect found(any_form("水", :left)) == "沐 4*, 泊 5*, 湶 9*"
  expect found(any_form("水木")) == "沐 0*"
}

test "among equals, matches that needed no other form come first" {
  expect found(any_form("口木")) == "呆 0, 杏 0, 困 0*, 保 2"
  expect found(any_form("口木"), limit: 2) == "呆 0, 杏 0"
  expect found(exact("口") + any_form("木")) == "呆 0, 杏 0, 保 2"
}

test "each piece takes a separate copy, whatever its form" {
  expect found(any_form("水水")) == "湶 5*" and found(any_form("水氵")) == "湶 5"
  expect found(any_form("氵氵")) == ""
  expect found(any_form("泉水")) == "湶 0*" and found(any_form("泉") + exact("水")) == ""
  expect found(exact("口") + any_form("口")) == "回 0*"
}

test "forms work one way, and for one step" {
  expect found(any_form("氵")) == "氵 0, 沐 4, 泊 5, 湶 9"

  more = "囗 = 口,亻 = 入"
  expect found(any_form("囗木"), more: more) == "困 0, 呆 0*, 杏 0*, 保 2*"
  expect found(any_form("亻"), more: more) == "亻 0, 入 0*, 休 4, 保 7"
  expect found(any_form("人"), more: more) == "人 0, 亻 0*, 从 2, 休 4*, 保 7*"
}

test "another form counts if it leaves fewer strokes than the piece itself" {
  expect found(any_form("氵白"), more: "氵 = 水") == "泊 0, 泉 0*, 湶 3*"
  expect found(exact("氵") + any_form("白"), more: "氵 = 水") == "泊 0, 湶 4"
}

test "the first piece that isn't in the table is refused, whatever the others' forms" {
  expect found(any_form("水龍口龜"), each(none, some(Size(0)))) fails UnknownPiece {
    character: '龍',
  }
}
