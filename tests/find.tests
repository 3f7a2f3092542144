import hanparts { Index, Match, Piece, Position, UnknownPiece }
import ../samples/shorthand { any_form }
import ./helpers { found_in }

const characters = """
  十 2
  口 3
  囗 3
  门 3
  氵 3
  木 4
  月 4
  心 4
  目 5
  古 ⿱十口
  叶 ⿰口十
  问 ⿵门口
  杏 ⿱木口
  呆 ⿱口木
  困 ⿴囗木
  固 ⿴囗古
  林 ⿰木木
  相 ⿰木目
  胡 ⿰古月
  品 ⿱口⿰口口
  淋 ⿰氵林
  森 ⿱木⿰木木
  湖 ⿰氵胡
  想 ⿱相心
  """

fn index() -> Index { Index.load(hanparts.pack(characters)) }

fn at(position: Position, character: Char) -> Piece { Piece { character, position } }

// Returns the characters that are found, in order.
fn found(pieces: [Piece], limit: Size? = none) -> Text {
  index().find(pieces, limit).map(each => "{each.character}").join("")
}

test "the fewest remaining strokes come first, starting with the piece itself" {
  expect index().find(any_form("古")) == [
    Match { character: '古', remaining: 0 },
    Match { character: '固', remaining: 3 },
    Match { character: '胡', remaining: 4 },
    Match { character: '湖', remaining: 7 },
  ]
}

test "pieces are found at any depth, and in any order" {
  expect found(any_form("氵十")) == "湖" and found(any_form("十氵")) == "湖"
  expect index().find(any_form("心木")) == [Match { character: '想', remaining: 5 }]
  expect found(any_form("心口")) == ""
}

test "asking twice takes two copies" {
  expect found(any_form("木木")) == "林淋森"
  expect found(any_form("木木木")) == "森"
  expect found(any_form("木木木木")) == ""
  expect found(any_form("口口")) == "品"
}

test "a piece inside another that's asked for isn't a second piece" {
  expect found(any_form("林木")) == "森"
  expect found(any_form("林木木")) == "" and found(any_form("林林")) == ""
  expect found(any_form("古口")) == ""
}

test "a limit keeps the start of the list" {
  expect found(any_form("木")) == "木呆困杏林相淋森想"
  expect found(any_form("木"), limit: 3) == "木呆困"
  expect found(any_form("木"), limit: 0) == "" and found(any_form("心"), limit: 9) == "心想"
}

test "with no pieces, every character matches" {
  expect found([], limit: 4) == "十口囗氵" and found([]).char_count() == 24
  expect Index.load(hanparts.pack("")).find([]).is_empty()
}

test "a piece that isn't in the table is refused" {
  expect found(any_form("木水")) fails UnknownPiece { character: '水' }
}

test "a position tells characters with the same parts apart" {
  expect found([at(:top, '木'), Piece { character: '口' }]) == "杏"
  expect found([at(:bottom, '木'), at(:top, '口')]) == "呆"
  expect found([at(:outer, '囗')]) == "困固"
  expect found([at(:inner, '口')]) == "问固"
}

test "the outermost split in each direction decides a position" {
  // 古 is the left of 胡, but 胡 is the right of 湖.
  expect found([at(:left, '古')]) == "胡" and found([at(:right, '古')]) == "湖"
  expect found([at(:left, '木')]) == "林相森想"
  expect found([at(:top_left, '木')]) == "想" and found([at(:bottom_left, '木')]) == "森"
  expect found([at(:top_right, '十')]) == "湖" and found([at(:bottom_right, '口')]) == "品湖"
}

test "each position takes its own copy" {
  expect found([at(:left, '木'), at(:right, '木')]) == "林森"
  expect found([at(:right, '木'), at(:right, '木')]) == "淋"

  // The bottom left 木 of 森 fits both, so it has to be left for the one that nothing else fits.
  expect found([at(:bottom, '木'), at(:left, '木')]) == "森"
  expect found([at(:bottom_left, '木'), at(:left, '木')]) == ""
}

test "a whole character, or an overlaid part, is in no position" {
  expect found([at(:top, '森')]) == ""

  crossed = Index.load(hanparts.pack("口 3\n丨 1\n中 ⿻口丨"))
  for position in Position.all {
    expect crossed.find([at(position, '丨')]).size == if position == :anywhere { 2 } else { 0 }
  }
}

test "a nested split counts as a character only if it's grouped and ordered the same way" {
  rows = "立 5,日 4,十 2,早 ⿱日十,亻 2,口 3,丨 1,中 ⿻口丨,"
  cases = [
    ("章 ⿱⿱立日十", '早', "早 0"),
    ("章 ⿱立⿱日十", '早', "早 0, 章 5"),
    ("章 ⿳立日十", '早', "早 0, 章 5"),
    ("章 ⿱立早", '早', "早 0, 章 5"),
    ("仲 ⿰亻⿻丨口", '中', "中 0"),
    ("仲 ⿰亻⿻口丨", '中', "中 0, 仲 2"),
    ("仲 ⿰亻中", '中', "中 0, 仲 2"),
  ]

  (line, character, expected) = each(cases)
  expect found_in(rows + line, [Piece { character }]) == expected
}
