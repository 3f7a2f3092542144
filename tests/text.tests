// How a table's text is laid out doesn't change what's in it.

import hanparts { Index, Loop, Match, Piece }

test "a comment doesn't hide the lines below it, in a file whose lines end with CR" {
  index = Index.load(hanparts.pack("木 4  # a tree\r林 ⿰木木\r"))
  expect index.find([Piece { character: '木' }])
    == [Match { character: '木', remaining: 0 }, Match { character: '林', remaining: 4 }]
}

test "nor does it hide a loop" {
  expect hanparts.pack("# Stems\r甲 ⿰乙乙\r乙 ⿰甲甲\r") fails Loop {
    characters: ['甲', '乙', '甲'],
  }
}
