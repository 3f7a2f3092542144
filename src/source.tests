fn split_of(layout: Layout, first: Size, second: Size) -> Shape {
  :split(Split { layout, first, second })
}

test "a part may be listed after the character that uses it" {
  expect parse("好 ⿰女子\n女 3\n子 3").entries == [
    Entry { name: '好', line: 1, shape: split_of(:across, 1, 2) },
    Entry { name: '女', line: 2, shape: :whole(3) },
    Entry { name: '子', line: 3, shape: :whole(3) },
  ]
}

test "a nested split becomes a group" {
  expect parse("木 4\n森 ⿱木⿰木木").entries[1..] == [
    Entry { name: '森', line: 2, shape: split_of(:down, 0, 2) },
    Entry { name: none, line: 2, shape: split_of(:across, 0, 0) },
  ]
}

test "three parts in a row are the first and a group of the other two" {
  expect parse("a 1\nb 1\nc 1\nd ⿲abc") == parse("a 1\nb 1\nc 1\nd ⿰a⿰bc")
  expect parse("a 1\nb 1\nc 1\nd ⿳abc") == parse("a 1\nb 1\nc 1\nd ⿱a⿱bc")
}

test "comments, blank lines, tabs, wide spaces and Windows files are accepted" {
  expect parse("\u{feff}# Trees\r\n\r\n 木\t4 # wood\r\n𣏟\u{3000}⿰木木\r\n").entries == [
    Entry { name: '木', line: 3, shape: :whole(4) },
    Entry { name: '𣏟', line: 4, shape: split_of(:across, 0, 0) },
  ]
  expect parse("").entries.is_empty()
}

test "a bad line is refused, with its number" {
  cases: List<(Str, Mistake)> = [
    ("林", :malformed),
    ("林 木", :malformed),
    ("林 8 ⿰木木", :malformed),
    ("林木 8", :malformed),
    ("⿰ 2", :malformed),
    ("林 0", :bad_stroke_count),
    ("林 -8", :bad_stroke_count),
    ("林 8.5", :bad_stroke_count),
    ("林 4294967296", :bad_stroke_count),
    ("木 4", :repeated('木')),
    ("相 ⿰木目", :unlisted('目')),
    ("林 ⿾木", :unsupported_mark('⿾')),
    ("林 ㇯木木", :unsupported_mark('㇯')),
    ("林 ⿰", :too_few_parts),
    ("林 ⿲木木", :too_few_parts),
    ("林 ⿰木木木", :too_many_parts),
  ]

  for (content, mistake) in cases {
    expect parse("木 4\n{content}") fails BadLine { line: 2, mistake }
  }
}

test "a refusal reads as a sentence" {
  expect "{BadLine { line: 2, mistake: :unlisted('目') }}"
    == "line 2: the part 目 has no line of its own"
}
