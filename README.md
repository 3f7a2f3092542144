# hanparts
A Stet package that finds a Chinese character from the pieces that a student recognizes in it. You
supply a table of how characters split. It's packed into a graph that stores each shared piece once,
and a search returns the matching characters with the fewest remaining strokes first.

Add it with `stet add PATH/TO/THIS/FOLDER school/hanparts`, and then:

```stet
import school/hanparts { Index, Piece }

const characters = """
  氵 3
  木 4
  目 5
  林 ⿰木木
  相 ⿰木目
  沐 ⿰氵木
  淋 ⿰氵林
  湘 ⿰氵相
  """

fn main() {
  bytes = hanparts.pack(characters)  // Do this once, and ship the bytes.
  index = Index.load(bytes)

  pieces = [Piece { character: '氵', position: :left }, Piece { character: '木' }]
  for each in index.find(pieces, limit: 20) {
    Console.print("{each.character} {each.remaining}")  // 沐 0, 淋 4 and 湘 5
  }
}
```

| Call | Returns | Fails with |
|-|-|-|
| `pack(text)` | The packed table, as bytes | `BadLine`, `TooManyStrokes`, or a `Loop`, which prints as `a character contains itself: 甲 → 乙 → 甲` |
| `Index.load(bytes)` | An index to search | `LoadError` |
| `index.find(pieces, limit)` | Each `Match`, or the first few if there's a limit | `UnknownPiece` |

The demo has a table of everyday characters, which it packs as it's built:

    stet build demo/main.stet -o tmp/demo
    tmp/demo left:氵 木木

## The table
Each line has one character, a space, and either its stroke count or its split. Every part needs a
line of its own, in any order, and `#` starts a comment. A split is one of Unicode's Ideographic
Description Sequences, which is a mark and then its parts. It may be nested, as in `森 ⿱木⿰木木`.

| Marks | Parts |
|-|-|
| ⿰ ⿲ | Two or three, from left to right |
| ⿱ ⿳ | Two or three, from top to bottom |
| ⿴ ⿵ ⿶ ⿷ ⿸ ⿹ ⿺ ⿼ ⿽ | The outer and the inner |
| ⿻ | Two that are drawn through each other |

## Searching
- A piece is found at any depth, and each piece takes its own strokes. So 木 and 木 find 林, while 林
  and 木 find 森 but not 林.
- A position is `:left`, `:right`, `:top`, `:bottom`, `:outer`, `:inner`, or a corner such as
  `:top_left`. It's where the piece is in the whole character, so the 古 of 湖 is on the right.
- `remaining` is the number of strokes in the rest of the character.

NOTES.md has the finer points.

## Size and speed
These are for a made-up table of 98,715 characters, on one core of a server (bench/main.stet). No
real table of that size has been tried, and nor has a tablet.

| | |
|-|-|
| The table as text, and packed | 1.7 MB, and 0.54 MB |
| Memory | About 0.7 MB, and 0.45 MB more during a search, besides its results |
| Packing, and loading | 70 ms, and 4 ms |
| A search for one rare piece | 0.04 ms |
| A search for one to three of the commonest pieces | 0.1 to 0.9 ms |
| A search for twelve radicals, with positions | 2.5 ms |

Choosing separate copies is a hard problem in general. The time can grow exponentially with the
number of different pieces asked for, if they overlap each other within one character. That takes
far more pieces than a student would give, but limit their number if requests come from strangers.

## What's proved, and what's tested
Proved:
- Loading never panics, whatever the bytes are.
- A search returns no more than its limit.
- Three small steps: a split can't overrule the position that one further out has decided, adding
  two parts' counts never makes up a copy, and a character can be recovered from its sorting rank.

Everything else is only tested, including that a search finds the right characters in the right
order. 12,000 generated searches are compared with a plain version that tries every assignment of
copies. Other tests cover loops and how they're spelled out, sharing, damaged and forged files, a
full-size table, and nesting 100,000 deep.
