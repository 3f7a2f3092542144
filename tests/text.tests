// How a table's text is laid out doesn't change what's in it.

import hanparts { BadLine, Index, Loop, Match, Piece }

test "a comment doesn't hide the lines below it, in a file whose lines end with CR" {
  index = Index.load(hanparts.pack("木 4  # a tree\r林 ⿰木木\r"))
  expect index.find([Piece { character: '木' }])
    == [Match { character: '木', remaining: 0 }, Match { character: '林', remaining: 4 }]
}

test "a comment doesn't hide a loop, in a file whose lines end with CR" {
  expect hanparts.pack("# Stems\r甲 ⿰乙乙\r乙 ⿰甲甲\r") fails Loop {
    characters: ['甲', '乙', '甲'],
  }
}

test "up to two byte order marks are dropped, whichever reader takes the table" {
  text = each("木 4", "木 256")  // one for each version
  for count in 1..=2 {
    expect hanparts.pack("\u{feff}".repeat(count) + text) == hanparts.pack(text)
  }

  expect hanparts.pack("\u{feff}".repeat(3) + text) fails BadLine { line: 1, mistake: :malformed }
}

// The ways in which Unicode says that a line may end.
table Ending          | symbols: Str {
  lf                  | "\n"
  cr_lf               | "\r\n"
  cr                  | "\r"
  next_line           | "\u{85}"
  line_separator      | "\u{2028}"
  paragraph_separator | "\u{2029}"
}

table Blank | symbols: Str {
  space     | " "
  tab       | "\t"
  wide      | "\u{3000}"
}

// The first looks like an entry, and the second shares bytes with some endings.
type Remark = entry | near_endings | other(Text)

data Style { indent: Blank?, gap: Blank, trail: Blank?, remark: Remark?, ending: Ending }

fn Style.line(self, content: Str) -> Text {
  comment = match @remark {
    none => ""
    some(:entry) => "#口 3"
    some(:near_endings) => "# Å先…‧\u{84}\u{202a} #"
    some(:other(words)) => "#" + on_one_line(words)
  }

  spaced = content.replace(" ", @gap.symbols)
  "{@indent?.symbols else ""}{spaced}{@trail?.symbols else ""}{comment}{@ending.symbols}"
}

fn on_one_line(words: Str) -> Text {
  var line: Text = words
  for ending in Ending.all { line = line.replace(ending.symbols, " ") }
  line
}

// An entry's line, and the lines above it that have none.
data Paragraph { above: List<Style>, style: Style }

test "a table packs alike and its lines are counted, whatever its comments, blanks and endings" (
  paragraphs: [Paragraph; 4],
) {
  entries = ["森 ⿱木⿰木木", "木 4", each("目 5", "目 256"), "相 ⿰木目"]  // one for each version
  var text = "", line_count = 0
  for at, paragraph in paragraphs {
    for line in paragraph.above.map(style => style.line("")) + [paragraph.style.line(entries[at])] {
      // A CR and then an LF are one ending.
      line_count += Int(not (text.ends_with("\r") and line == "\n"))
      text.add(line)
    }
  }

  expect hanparts.pack(text) == hanparts.pack(entries.join("\n"))
  expect hanparts.pack(text + "木 4") fails BadLine {
    line: line_count + 1,
    mistake: :repeated('木'),
  }
}
