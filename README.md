# hanparts
A Stet package that finds a Chinese character from the pieces that a student recognizes in it. You
supply a table of how characters split. It's packed into a graph that stores each shared piece once,
and a search returns the matching characters with the fewest remaining strokes first.

Add it with `stet add PATH/TO/THIS/FOLDER school/hanparts`, and then:

```stet
import school/hanparts { Index, Piece }

const characters = """
  氵 3
  木 4
  目 5
  林 ⿰木木
  相 ⿰木目
  沐 ⿰氵木
  淋 ⿰氵林
  湘 ⿰氵相
  """

fn main() {
  bytes = hanparts.pack(characters)  // Do this once, and ship the bytes.
  index = Index.load(bytes)

  pieces = [Piece { character: '氵', position: :left }, Piece { character: '木' }]
  for each in index.find(pieces, limit: 20) {
    Console.print("{each.character} {each.remaining}")  // 沐 0, 淋 4 and 湘 5
  }
}
```

| Call | Returns | Fails with |
|-|-|-|
| `pack(text)` | The packed table, as bytes | `BadLine`, `TooManyStrokes`, or a `Loop`, which prints as `a character contains itself: 甲 → 乙 → 甲` |
| `Index.load(bytes)` | An index to search | `LoadError` |
| `index.find(pieces, limit)` | Each `Match`, or the first few if there's a limit | `UnknownPiece` |

The demo has a table of everyday characters, which it packs as it's built:

    stet build demo/main.stet -o tmp/demo
    tmp/demo left:氵 木木

## The table
Each line has one character, a space, and either its stroke count or its split. Every part needs a
line of its own, in any order, and `#` starts a comment. A split is one of Unicode's Ideographic
Description Sequences, which is a mark and then its parts. It may be nested, as in `森 ⿱木⿰木木`.

| Marks | Parts |
|-|-|
| ⿰ ⿲ | Two or three, from left to right |
| ⿱ ⿳ | Two or three, from top to bottom |
| ⿴ ⿵ ⿶ ⿷ ⿸ ⿹ ⿺ ⿼ ⿽ | The outer and the inner |
| ⿻ | Two that are drawn through each other |

## Searching
- A piece is found at any depth, and each piece takes its own strokes. So 木 and 木 find 林, while 林
  and 木 find 森 but not 林.
- A position is `:left`, `:right`, `:top`, `:bottom`, `:outer`, `:inner`, or a corner such as
  `:top_left`. It's where the piece is in the whole character, so the 古 of 湖 is on the right.
- `remaining` is the number of strokes in the rest of the character.

NOTES.md has the finer points.

## Size and speed
These are for a made-up table of 98,715 characters, on one core of a server with AVX-512. No real
table of that size has been tried, and nor has a tablet.

| | |
|-|-|
| The table as text, and packed | 1.7 MB, and 0.56 MB |
| Memory | About 0.87 MB for an index, and 4 MB to pack. Besides its results, a search adds up to 30 KB, and a few bytes for each character that it looks at |
| Packing, and loading | 9 ms, and 0.25 ms |
| The first 20 matches for one or two pieces | 1 to 4 µs |
| All the matches for one of the commonest pieces | 0.08 ms |
| A search for twelve radicals, with positions | 0.02 ms |
| Packing once, and 200 lessons that each load and make 250 searches | 0.21 s |

bench/lessons.stet times the lessons, bench/main.stet single calls, and bench/odd.stet unusual tables.

There are two packed forms, which give the same answers, and `pack` chooses between them. An ordinary
table gets version 2 of the format, which src/forest/forest.stet explains. One that's beyond its
bounds, such as 255 strokes in a character, gets version 1 (NOTES.md has them all). That's about 6
times slower to load, and 30 times slower to search. Files from the first release are version 1 and
still open, but pack the table again to get the speed. The first release can't open version 2.

Choosing separate copies is a hard problem in general. The time can grow exponentially with the
number of different pieces asked for, if they overlap each other within one character. That takes
far more pieces than a student would give, but limit their number if requests come from strangers.

## What's proved, and what's tested
Proved:
- Checking a file's header and checksum never panics, whatever the bytes are.
- For version 1 only: the rest of loading never panics, and a search returns no more than its limit.
- Three small steps: a split can't overrule the position that one further out has decided, adding
  two parts' counts never makes up a copy, and a character can be recovered from its sorting rank.
  Version 2's searches mostly use quicker forms of these, which are only tested.

Everything else is only tested. That includes that loading version 2 never panics, that its searches
keep to their limit, and that a search finds the right characters in the right order. For each
version, 12,000 generated searches are compared with a plain version that tries every assignment of
copies. The two are also compared with each other, on larger generated tables, everyday characters
and a class's searches at full size. Other tests cover loops and how they're spelled out, sharing,
damaged and forged files, each of version 2's bounds, and nesting 100,000 deep.
