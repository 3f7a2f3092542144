// The owner's own examples, with the answers that they must keep.

import hanparts { Index }
import ../samples/shorthand { any_form }
import ./helpers { found_in, packed }

fn refusal_to_pack(lines: Str) -> Text? {
  _ = packed(lines) catch e { return "{e}" }
  none
}

fn refusal_to_load(file: [u8]) -> Text? {
  _ = Index.load(file) catch e { return "{e}" }
  none
}

const trees = "木 4,彡 3,林 ⿰木木,杉 ⿰木彡,"

test "a row of three is found by its last two parts, and not by its first two" {
  lines = trees + "彬 ⿲木木彡"
  expect found_in(lines, any_form("林")) == "林 0"
    and found_in(lines, any_form("杉")) == "杉 0, 彬 4"
  expect found_in(lines, any_form("木", :right)) == "林 4, 彬 7"
}

test "a split that names its first two parts is found by those, and not by its last two" {
  lines = trees + "彬 ⿰林彡"
  expect found_in(lines, any_form("林")) == "林 0, 彬 3"
    and found_in(lines, any_form("杉")) == "杉 0"
}

const alike = "一 1,十 2,口 3,士 ⿱十一,土 ⿱十一,"

test "a nested split that two characters share counts as the first in the order of ties" {
  lines = alike + "吉 ⿱⿱十一口"
  expect found_in(lines, any_form("土")) == "土 0, 吉 3"
    and found_in(lines, any_form("士")) == "士 0"
}

test "a split can name which it has of two characters that split alike" {
  lines = alike + "吉 ⿱士口"
  expect found_in(lines, any_form("士")) == "士 0, 吉 3"
    and found_in(lines, any_form("土")) == "土 0"
}

test "an enclosure's parts are outer and inner, and not on the left or at the bottom" {
  lines = "辶 3,车 4,连 ⿺辶车"
  expect found_in(lines, any_form("辶", :outer)) == "连 4"
    and found_in(lines, any_form("车", :inner)) == "连 3"
  expect found_in(lines, any_form("辶", :left)) == ""
    and found_in(lines, any_form("辶", :bottom)) == ""
}

test "many copies of a stroke take its largest forms first, until there are none left" {
  lines = "乙 1,㇕ 1,㇆ 2,乙 = ㇕ ㇆,甲 ⿲乙㇕㇆,丙 ⿲甲甲甲,丁 ⿲丙甲甲"
  (copies, expected) = each((12, "丁 3*"), (13, "丁 2*"), (15, "丁 0*"), (16, ""))
  expect found_in(lines, any_form("乙".repeat(copies)), limit: each(none, some(Size(1))))
    == expected
}

test "a circled number isn't a stroke that can be asked for, but a stroke's form is" {
  lines = "一 1,㇀ 1,一 = ㇀,三 ⿳一一一,甲 ⿳一㇀①,乙 ⿳一㇀⿰一②"
  expect found_in(lines, any_form("一一")) == "三 1, 甲 1*, 乙 3"
  expect found_in(lines, any_form("一一一")) == "三 0, 乙 2*"
}

test "a search for an unknown piece is refused in words that name it" {
  _ = Index.load(packed("木 4")).find(any_form("龍")) catch e {
    expect "{e}" == "the table has no piece 龍"
    return
  }

  panic("the search was accepted")
}

test refusal_to_pack {
  "a 4294967295,b 1,c ⿰ab" => "line 3: the parts add up to over 4294967295 strokes"
  "木 4,木 4"               => "line 2: 木 already has a line"
  "木 4,林 ⿰木"            => "line 2: the split has too few parts"
  "木 4,林 ⿾木"            => "line 2: ⿾ isn't supported, as it doesn't split a character"
}

test refusal_to_load {
  ""              => "these bytes aren't a packed table of characters"
  "hanparts"      => "the packed table is damaged or incomplete"
  "hanparts\u{4}" => "the packed table has version 4 of the format, not 1 to 3"
}
