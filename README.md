# hanparts
A Stet package that finds a Chinese character from the pieces that a student recognizes in it. You
supply a table of how characters split. It's packed into a graph that stores each shared piece once,
and a search returns the matching characters with the fewest remaining strokes first.

Add it with `stet add PATH/TO/THIS/FOLDER school/hanparts`, and then:

```stet
import school/hanparts { Index, Piece }

const characters = """
  氵 3
  木 4
  水 4
  目 5
  林 ⿰木木
  相 ⿰木目
  沐 ⿰氵木
  淋 ⿰氵林
  湘 ⿰氵相
  水 = 氵
  """

fn main() {
  bytes = hanparts.pack(characters)  // Do this once, and ship the bytes.
  index = Index.load(bytes)

  pieces = [Piece { character: '水', position: :left }, Piece { character: '木' }]
  for each in index.find(pieces, limit: 20) {
    Console.print("{each.character} {each.remaining}")  // 沐 0, 淋 4 and 湘 5
  }
}
```

Your program's `stet release` proves the package's claims again. That takes a minute or two the first
time, and no work of yours.

| Call | Returns | Fails with |
|-|-|-|
| `pack(text)` | The packed table, as bytes | `BadLine`, `TooManyStrokes`, or a `Loop`, which prints as `a character contains itself: 甲 → 乙 → 甲` |
| `Index.load(bytes)` | An index to search | `LoadError` |
| `index.find(pieces, limit)` | Each `Match`, or the first few if there's a limit | `UnknownPiece` |

The demo has a table of everyday characters, which it packs as it's built:

    stet build demo/main.stet -o tmp/demo
    tmp/demo left:水 木木    # 淋  0 strokes left, in another form
    tmp/demo =outer:口 木    # An = makes an argument's pieces exact, so this doesn't find 困.

## The table
Each line has one character, a space, and either its stroke count or its split. Every part but a
circled number needs a line of its own, in any order, and `#` starts a comment. A split is one of
Unicode's Ideographic Description Sequences, which is a mark and then its parts. It may be nested,
as in `森 ⿱木⿰木木`.

| Marks | Parts |
|-|-|
| ⿰ ⿲ | Two or three, from left to right |
| ⿱ ⿳ | Two or three, from top to bottom |
| ⿴ ⿵ ⿶ ⿷ ⿸ ⿹ ⿺ ⿼ ⿽ | The outer and the inner |
| ⿻ | Two that are drawn through each other |

Write a part that has no character of its own as a circled number, as in `不 ⿱一③`. Each of ① to ⑳
stands for an unsplit part with that many strokes, and may be wherever a part may, any number of
times.
- Its strokes count in the character's, and so in those left. 一 finds 不 with 3 left.
- It isn't a character. It's never listed, and asking for it fails with `UnknownPiece`. A line of
  forms that names it is refused, and so is `甲 ③`.
- **Name a part that is a character: write `吗 ⿰口马`, and not `吗 ⿰口⿹②一`, where you mean 马.** Two
  parts with as many strokes needn't look alike. So a nested split counts as no character if a
  circled number is written in it, at any depth, and nor do such last two parts of a row of three.
  With `马 ⿹②一`, 马 doesn't find `吗 ⿰口⿹②一`, though 口 and 一 do. A nested `⿱不口` still counts as 否.
  If an earlier release packed your table, the file still opens, but pack it again to get this.
- If the table gives one an ordinary line, such as `③ 5`, that one is an ordinary character
  throughout.

A line such as `心 = 忄 ⺗` gives a piece's other forms, with spaces between. It may stand anywhere,
and a piece has at most one. The piece and each form still need an ordinary line.

Three limits are worth knowing as you write a table:
- **A character has one split.** A row of three is read as the first part beside the other two, so
  it's found by its last two parts together and not by its first two. 林 doesn't find `彬 ⿲木木彡`,
  though it does find `彬 ⿰林彡`.
- **A nested split counts as a character only if it's grouped and ordered the same way,** and `pack`
  doesn't warn you. `早 ⿱日十` doesn't find `章 ⿱⿱立日十`, and `中 ⿻口丨` doesn't find `仲 ⿰亻⿻丨口`. To
  have the piece found, name it, as in `章 ⿱立早` and `仲 ⿰亻中`, or write it just as its own line does, as
  in `章 ⿱立⿱日十`.
- **A nested split that several characters share counts as only one of them,** the first in the
  order of ties. If 土 and 士 are both `⿱十一`, then `吉 ⿱⿱十一口` is found by 土 and not by 士. Write `⿱士口`
  to choose.

## Searching
- A piece is found at any depth, and each piece takes its own strokes. So 木 and 木 find 林, while 林
  and 木 find 森 but not 林.
- A position is `:left`, `:right`, `:top`, `:bottom`, `:outer`, `:inner`, or a corner such as
  `:top_left`. It's where the piece is in the whole character, so the 古 of 湖 is on the right.
- A piece is found as itself or as any of its forms, so 人 and 木 find 休. With `is_exact: true`, it's
  found only as itself. Forms work one way and for one step, and a piece's parts don't change form.
- `remaining` is the number of strokes in the rest of the character. If the pieces fit in several
  ways, the one that leaves fewest counts.
- `in_another_form` is true if that few can't be left with every piece as itself. Among matches with
  as many strokes left, those come last.

NOTES.md has the finer points.

## Size and speed
These are for a made-up table of 98,715 characters, on one core of a server with AVX-512. No real
table of that size has been tried, and nor has a tablet.

| | |
|-|-|
| The table as text, and packed | 1.7 MB, and 0.56 MB |
| Memory | About 0.87 MB for an index, up to 0.4 MB more while it loads, and 4 MB to pack. Besides its results, a search adds up to 30 KB, and a few bytes for each character that it looks at |
| Packing, and loading | 9 ms, and 0.35 ms |
| The first 20 matches for one or two pieces | 1 to 4 µs |
| All the matches for one of the commonest pieces | 0.08 ms |
| A search for twelve radicals, with positions | 0.02 ms |
| Packing once, and 200 lessons that each load and make 250 searches | 0.23 s |

These are for the same table with 500 lines that give three forms each. A search for pieces that are
exact or have no forms is as fast as above. The others take longer the commoner their forms are.

| | |
|-|-|
| Packed, and as an index | 0.57 MB, and under 0.95 MB |
| Packing, and loading | 40 ms, and 0.45 ms |
| The first 20 matches for one common piece, and all of them | 5 µs, and 1 to 2 ms |
| Three common pieces | 0.2 to 1 ms |
| From four to twelve common pieces | 2 to 35 ms, and for that time several MB |
| Twelve, with a character added that has them all | 8 to 60 ms |

bench/lessons.stet times the lessons, bench/main.stet single calls, bench/odd.stet unusual tables,
and bench/other_forms.stet a table with forms.

**The megabyte is a promise about the packed table. An index of about 98,000 characters takes from
0.7 to 4 MB,** by the table's shape, and up to about twice as much again while it loads. It grows
with:
- **Nested splits and rows of three.** Each different one that isn't a character takes a node of its
  own, and so about 20 bytes.
- **Having no common radicals.** Of each split's two parts, the one that more characters share gets
  a list of all the pieces inside it, at 8 bytes each. So that's little if the same few hundred are
  used throughout, and most if there are thousands that are each built of many pieces.

These are for samples/shapes.stet's tables, which draw their parts from 12,000 pieces:

| Characters with a nested split or a row of three | First parts | Packed | As an index |
|-|-|-|-|
| None | 214 radicals | 0.53 MB | 0.8 MB |
| None | Any piece | 0.55 MB | 1.5 MB |
| A quarter | 214 radicals | 0.72 MB | 2.1 MB |
| A quarter | Any piece | 0.71 MB | 2.4 MB |
| 40% | Any piece | 0.81 MB | 2.9 MB |

The megabyte isn't promised if over 40% of the characters are written that way. The packed table took
up to 1.4 MB with all of them.

The graph is packed in one of two ways, which give the same answers, and `pack` chooses between
them. An ordinary table gets version 2 of the format, which src/forest/forest.stet explains. One
that's beyond its bounds, such as 255 strokes in a character, gets version 1 (NOTES.md has them
all). That's about 4 times slower to load and 30 times slower to search, and each search takes 0.4
MB. Files from the first release are version 1 and still open, but pack the table again to get the
speed. The first release can't open version 2. A table with forms gets version 3, which is its forms
and then one of the other two, and which earlier releases can't open. Around version 1, the twelve
pieces take up to 0.3 s. Circled numbers need no version of their own, and a table that has them is
about as small and as fast as one that doesn't.

**Limit the number of pieces if requests come from strangers.** Time and memory can grow
exponentially with it, when the pieces compete for the same copies: one is inside another, or one
is asked for in several positions. That's worst in a table that splits characters down to single
strokes. These are for a made-up one in version 2, with 98,000 characters of up to 30 strokes, and
five kinds of stroke:

| Request | The first 20 matches |
|-|-|
| Up to 6 pieces | Up to 5 ms, or 60 ms for all the matches |
| 7 to 12 strokes, as a student might give them | About 0.1 s, which a limit doesn't shorten |
| One stroke in all 11 positions | 0.4 s |
| Two strokes in 7 positions each | 7 s and 0.3 GB |
| Two strokes in 8 positions each | 35 s and 1 GB |

If those five strokes have other forms, as in samples/by_strokes.stet, any request for up to twelve of
them with no positions takes up to about 0.4 s, with a limit or without, and most take under 0.1 s.
Such a search looks at each character once, for all the forms together, in either version. That takes
about 20 MB for that time. Two kinds of request don't get that, and can still be very slow:
- One for many strokes and a piece that's in under 1% of the table, if the strokes have positions or
  no character with that piece has enough strokes.
- One whose forms differ so much, in their stroke counts or in which pieces they're forms of, that
  over 4,096 choices are left. That takes a stroke with forms of three different kinds, or over
  twelve strokes.

Pieces that share a form compete in the same way. If one character has two dozen different radicals
or more, and the forms of twelve pieces are all drawn from those, the request can take 10 s, or 40 s
around version 1. If they share none, it takes 8 ms, even in a character that has all 48.

## What's proved, and what's tested
The rules are numbered in NOTES.md. The claims are in hanparts.stet, and src/meaning.stet and
src/form_meaning.stet say what a right answer is. All of this is for every version of the format.

**The proofs about searches start from the loaded index.** That it holds the characters, splits and
forms of your text is only tested, and so is that `Index.load` accepts what `pack` wrote.

Proved:
- **Nothing crashes or runs forever** (rule 7), whatever text is packed, bytes are loaded or pieces
  are asked for. Time, memory and stack aren't covered, and a search can take minutes.
- **An index holds a proper table**, even if its file was forged. No character is in it twice or
  inside itself, and each split has the strokes of its parts. Its forms name only characters that
  are in it.
- **A search shows just the characters that have the pieces** (rules 1 to 3): at any depth, in the
  positions asked for, and with a separate copy of each. It gives the right number of strokes left,
  and is refused just when a piece isn't in the table. What a character has is subject to the three
  limits under "The table", so 林 still doesn't find `彬 ⿲木木彡`.
- **With other forms, it shows just what trying every form of each piece would** (rule 8). Each
  character has its fewest strokes left, and is marked as in another form just when the pieces as
  themselves can't leave that few.
- **If all the pieces are exact, the forms play no part in the search** (rule 9). That lines of
  forms don't change how the rest of a table is packed is only tested.
- **Each character is listed once, with the fewest strokes left first** (rule 4), and then those
  that needed no other form. A list keeps to its limit, and is the start of the full one.
- **A loop in the splits that `pack` has read is refused** (rule 5), and a `Loop` names the
  characters on one that's there, in order. That it reads the splits as you wrote them is only
  tested.
- **A part that has no name is never shown,** and its strokes are left unless it's inside a piece
  that was found (part of rule 10). That a circled number with no line ends up as such a part, with
  the right strokes, is proved for one step of reading a table, and only tested from end to end.

Where the proofs stop:
- Packing and searching version 2 recurse once for each level of a character, of which there are at
  most 255. A search with forms also recurses once for each of its pieces, as far as one character
  has copies of them. That the stack has room for this isn't proved.
- The claims share some small definitions with the code, so a slip there would change both: which
  side is opposite which, what each position asks for, the order of ties, and how the bits of a
  version 2 node are read. The tests compare with a plain version that shares none of them.
- The proofs rely on the claims of Stet's libraries, some of which are assumed.

Only tested:
- Reading a table and writing it. For each version, 12,000 generated searches go from the text to
  the answer, and are compared with a plain version that tries every assignment of copies. The
  versions are also compared with each other, on larger generated tables, everyday characters and a
  class's searches at full size. For each, 1,000 tables are checked for loops by a plain version
  too.
- The same for tables with forms, with 4,000 generated searches for each of versions 1 and 2 inside.
  Another 100 each, for seven or eight pieces, are compared with trying every form by hand, and
  1,000 each are for strokes that most characters have.
- The same for tables with circled numbers, with 4,000 generated searches for each version. Two
  small tables that give theirs a line are checked against the bytes that they had before.
- Rule 2: for each version, 1,000 generated tables give the same answers as they do with each
  circled number made a character of its own.
- That comments, spaces and line endings don't change what's packed.
- Rule 6: that a shared piece is stored once, and that a made-up table the size of Unicode takes
  under 0.6 MB packed and under 0.9 MB loaded. Loading it asks for under 1.3 MB in all, or 2 MB in
  version 1. With 500 lines of forms it's under 0.6 MB packed and 0.95 MB loaded, and a script
  checks that twelve radicals take under a second. The last four of the other shapes above pack to
  under a megabyte in either version, and their indexes keep to the sizes given. The other sizes and
  times above were measured by hand.
- That a search by strokes that have forms takes under two seconds, which a script checks for 75
  requests at full size.
- That a bad line, a bad line of forms, too many strokes or a file with a wrong checksum is refused,
  and with which reason. The same goes for which piece an `UnknownPiece` names.
- Rule 11: slow/release.sh makes three programs that import the package, releases and runs each, and
  proves all of the claims from one. It takes a few minutes, so `stet test` doesn't run it.
- Which version a table gets, at each of version 2's bounds, and nesting 100,000 deep.

Checked at run time: `Index.load` checks a file's checksum and its structure, and fails with
`:damaged` if either is wrong. It's proved that those checks are enough for every search. A forged
file that passes them is a proper table, but may not be yours.
