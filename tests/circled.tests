// A split may give a part that can't be typed as a circled number.

import codec
import hanparts {
  BadLine, Index, Loop, Match, Mistake, Piece, Position, TooManyStrokes, UnknownPiece,
}
import ../samples/shorthand { any_form }
import ../samples/versions { pack_as, version_of }
import ./helpers { found_in, packed }

// 囗 is the enclosure, and 口 is the mouth.
const lines = "一 1,冖 2,口 3,土 3,囗 3,木 4,"
  + "不 ⿱一③,与 ⿹②一,马 ⿹②一,临 ⿰②⿱③④,"
  + "写 ⿱冖与,吗 ⿰口马,否 ⿱不口,坏 ⿰土不,杯 ⿰木不,"

fn found(pieces: Str, position: Position = :anywhere, limit: Size? = none, more: Str = "") -> Text {
  found_in(lines + more, any_form(pieces, position), limit)
}

test "a table with circled numbers gets version 2, unless they take it beyond its bounds" {
  expect version_of(packed(lines)) == 2
  expect version_of(packed("一 235,甲 ⿱一⑳")) == 2 and version_of(packed("一 236,甲 ⿱一⑳")) == 1
}

test "a circled number is never listed, and takes no place in a short list" {
  expect found("")
    == "一 1, 冖 2, 与 3, 口 3, 囗 3, 土 3, 马 3, 不 4, 木 4, 写 5, 吗 6, 否 7, 坏 7, 杯 8, 临 9"
  expect found("", limit: 4) == "一 1, 冖 2, 与 3, 口 3"
}

test "a character that has a circled number is a piece like any other" {
  expect found("不") == "不 0, 否 3, 坏 3, 杯 4"
  expect found("马") == "马 0, 吗 3"
  expect found("临") == "临 0"
  expect found("一不") == ""
}

test "the pieces beside a circled number are found, and its strokes are left" {
  expect found("一", :top) == "不 3, 否 6, 坏 6, 杯 7"
  expect found("一", :inner) == "与 2, 马 2, 写 4, 吗 5"
  expect found("一口") == "吗 2, 否 3"
}

test "asking for a circled number is refused" {
  expect found("③") fails UnknownPiece { character: '③' }
  expect found("一②") fails UnknownPiece { character: '②' }
}

test "a circled number may be in a row of three, and in a table with forms" {
  more = "甲 ⿲①口⑳,囗 = 口"
  expect found("口", more: more) == "口 0, 吗 3, 否 4, 甲 21"
  expect found("囗不", more: more) == "否 0*"
}

test "each of the twenty circled numbers has its own number of strokes" {
  for at, number in "①②③④⑤⑥⑦⑧⑨⑩⑪⑫⑬⑭⑮⑯⑰⑱⑲⑳".char_list() {
    for version in [1, 2] {
      index = Index.load(pack_as(version, "甲 ⿰{number}{number}"))
      expect index.find([], 1) == [Match { character: '甲', remaining: 2 * at + 2 }]
    }
  }
}

test "a circled number that has a line is an ordinary character, and the others still aren't" {
  expect found("③", more: "③ 5") == "③ 0, 不 1, 否 4, 坏 4, 杯 5, 临 6"
  expect found("②", more: "③ 5") fails UnknownPiece { character: '②' }
}

test "a circled number's line may be a split, and it may then have forms" {
  expect found("③", more: "③ ⿱②④,③ = 木") == "③ 0, 木 0*, 不 1, 否 4, 坏 4, 杯 5, 临 6"
}

test "a table whose circled numbers all have lines packs to the bytes that it always has" {
  expect codec.hex(packed("不 ⿱一③ # ②,一 1,③ 5"))
    == "68616e706172747302020202030001000101050000000010b36a00008600000000000000240000132f539b"
  expect codec.hex(packed("不 ⿱一③ # ②,一 1,③ 255"))
    == "68616e70617274730103010001010112ff011001c5d906010b800200011abf87b51f"
}

const table_a = "一 1,口 3,木 4,不 ⿱一③,否 ⿱不口,吞 ⿱⿱一③口,甲 ⿳口一③,"

test "a nested split or the end of a row of three is no character if it has a circled number" {
  expect found_in(table_a, any_form("不")) == "不 0, 否 3"
  expect found("不", more: "甲 ⿰冖⿱一③,乙 ⿰冖⿱一口") == "不 0, 否 3, 坏 3, 杯 4"
  expect found("与", more: "甲 ⿰木⿹②一") == "与 0, 写 2"
}

test "the other parts of a nested split that has a circled number are still found" {
  expect found_in(table_a, any_form("一口")) == "吞 3, 否 3, 甲 3"
}

test "a circled number stops a split counting at any depth, but not from inside a named character" {
  rows = table_a + "乙 ⿰木⿱不口,丙 ⿰木⿱⿱一③口"
  expect found_in(rows, any_form("否")) == "否 0, 乙 4"
  expect found_in(rows, any_form("吞")) == "吞 0"
  expect found_in(rows, any_form("不")) == "不 0, 否 3, 乙 7"
}

test "a nested split still counts as a character if its circled number has a line" {
  expect found_in(table_a + "③ 3", any_form("不")) == "不 0, 吞 3, 否 3, 甲 3"
}

test "two characters written alike with a circled number aren't found in a split like theirs" {
  rows = "一 1,口 3,与 ⿹②一,马 ⿹②一,吗 ⿰口⿹②一"
  expect found_in(rows, any_form("与")) == "与 0"
  expect found_in(rows, any_form("马")) == "马 0"
  expect found_in(rows, any_form("一", :inner)) == "与 2, 马 2, 吗 5"
}

test "an older file, in which a split with a circled number is a character, keeps its answers" {
  // An earlier release packed 一 1, 口 3, 不 ⿱一③ and 甲 ⿳口一③.
  hex = "68616e706172747302030304050001010001030001020300000000182f00"
    + "006a009239000088000100000000000000000100e4000000000118f4bf0a"
  index = Index.load(codec.from_hex(hex) else panic("it's hex"))
  expect index.find([Piece { character: '不' }]).map(each => each.character) == ['不', '甲']
}

test "a line that misuses a circled number is refused, with its number" {
  cases: List<(Str, Mistake)> = [
    ("甲 ③", :malformed),
    ("甲 ⿱一㉑", :unlisted('㉑')),
    ("甲 ⿱一⓪", :unlisted('⓪')),
    ("一 = ②", :no_ordinary_line('②')),
    ("② = 一", :no_ordinary_line('②')),
    ("甲 ⿱一⑴", :unlisted('⑴')),                // just after ⑳
    ("甲 ⿱一\u{245f}", :unlisted('\u{245f}')),  // just before ①
    ("甲 ⿱③", :too_few_parts),
    ("甲 ⿱一③③", :too_many_parts),
    ("③ 0", :bad_stroke_count),
  ]

  for (content, mistake) in cases {
    expect packed(lines + content) fails BadLine { line: 16, mistake }
  }
}

test "a circled number hides neither a loop nor too many strokes" {
  expect packed(lines + "甲 ⿱①甲") fails Loop { characters: ['甲', '甲'] }
  expect packed(lines + "③ ⿰②不") fails Loop { characters: ['不', '③', '不'] }
  expect packed("甲 4294967295,乙 ⿱①甲") fails TooManyStrokes { line: 2 }
}
