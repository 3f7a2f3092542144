# hanparts
A student can't type a Chinese character that she can't pronounce, but she can often recognize its
parts. This Stet package finds the character from those. You supply a table of how characters split,
and the package packs it small enough for an old classroom tablet. A search then returns the
characters that have her pieces, with the fewest remaining strokes first.

## Getting started
Make a program with `stet new . tool empty`, and add the package to it with
`stet add PATH/TO/THIS/FOLDER school/hanparts`. Put this in src/main.stet, and run it with
`stet run src/main.stet`. It prints `沐 0`, `淋 4` and `湘 5`.

```stet
import school/hanparts { Index, Piece }

const characters = """
  氵 3
  木 4
  水 4
  目 5
  林 ⿰木木
  相 ⿰木目
  沐 ⿰氵木
  淋 ⿰氵林
  湘 ⿰氵相
  水 = 氵
  """

fn main() {
  bytes = hanparts.pack(characters)  // Do this once, and ship the bytes.
  index = Index.load(bytes)

  pieces = [Piece { character: '水', position: :left }, Piece { character: '木' }]
  for each in index.find(pieces, limit: 20) {
    Console.print("{each.character} {each.remaining}")  // 沐 0, 淋 4 and 湘 5
  }
}
```

`pack` returns the table as bytes, or fails with a `BadLine`, `TooManyStrokes` or a `Loop`, such as
`a character contains itself: 甲 → 乙 → 甲`. `Index.load` fails with a `LoadError` if the bytes aren't
a whole packed table, and `find` fails with `UnknownPiece` if a piece isn't in it. Your program's
`stet release` proves the package's claims again, which takes a few minutes but no work of yours.

To try a table of everyday characters, run `stet run demo/main.stet -- left:水 木木` in this folder.

## Writing a table
Each line has one character, a space, and either its stroke count or its split. Every part but a
circled number needs a line of its own, in any order, and `#` starts a comment. A split is one of
Unicode's Ideographic Description Sequences, which is a mark and then its parts. It may be nested,
as in `森 ⿱木⿰木木`.

| Marks | Parts |
|-|-|
| ⿰ ⿲ | Two or three, from left to right |
| ⿱ ⿳ | Two or three, from top to bottom |
| ⿴ ⿵ ⿶ ⿷ ⿸ ⿹ ⿺ ⿼ ⿽ | The outer and the inner |
| ⿻ | Two that are drawn through each other |

A line such as `心 = 忄 ⺗` gives a piece's other forms. It may stand anywhere, and a piece has at
most one. The piece and each form still need an ordinary line.

Write a part that has no character of its own as a circled number, as in `不 ⿱一③`. Each of ① to ⑳
stands for an unsplit part with that many strokes, and needs no line. It isn't a character, so it's
never listed and can't be asked for. If you do give it a line, it's an ordinary character
throughout.

There are four limits to what a search finds, and `pack` doesn't warn you of them. You can avoid
each by naming the part that you mean.
- **A character has one split.** A row of three is read as its first part beside the other two. So 林
  doesn't find `彬 ⿲木木彡`, though it does find `彬 ⿰林彡`.
- **A nested split counts as a character only if it's grouped and ordered the same way.** `早 ⿱日十`
  finds `章 ⿱立⿱日十` but not `章 ⿱⿱立日十`, and `中 ⿻口丨` doesn't find `仲 ⿰亻⿻丨口`.
- **A nested split that several characters share counts as only the first of them,** in Unicode's
  order from 一. If 土 and 士 are both `⿱十一`, then 土 finds `吉 ⿱⿱十一口` and 士 doesn't.
- **A nested split counts as no character if a circled number is written in it,** at any depth,
  since two parts with as many strokes needn't look alike. So `马 ⿹②一` doesn't find `吗 ⿰口⿹②一`, though
  口 and 一 do. The same goes for the last two parts of a row of three.

## Searching
- A piece is found at any depth, and each piece takes its own strokes. So 木 and 木 find 林, while 林
  and 木 find 森 but not 林.
- A position is `:left`, `:right`, `:top`, `:bottom`, `:outer`, `:inner`, or a corner such as
  `:top_left`. It's where the piece is in the whole character, so the 古 of 湖 is on the right. An
  enclosure's parts are only outer and inner, so the 辶 of 连 isn't on the left.
- A piece is found as itself or as any of its forms, so with `人 = 亻`, 人 and 木 find 休. With
  `is_exact: true`, it's found only as itself. Forms work one way and for one step, and a piece's
  parts don't change form.
- A match's `remaining` is the number of strokes in the rest of the character. If the pieces fit in
  several ways, the one that leaves fewest counts.
- A match is `in_another_form` if that few can't be left with every piece as itself. Among matches
  with as many strokes left, those come last.
- Without a `limit`, you get every match. NOTES.md has the finer points.

## Size and speed
These figures are for made-up tables of about 98,000 characters, on a server. No real table of that
size has been tried, and nor has a tablet.

**The packed table takes under a megabyte,** unless over 40% of its characters have a nested split
or a row of three. With all of them written so, it can take 1.4 MB.

**An index takes from 0.7 to 4 MB,** and up to about twice as much again while it loads. It's
smallest if few splits are nested, and if most characters share the same few hundred radicals.

A typical table packs in 10 to 40 ms, and loads in under a millisecond. A search for the first 20
matches of one or two pieces usually takes microseconds. One for up to twelve single strokes, with
no positions, takes up to about 0.4 s and 20 MB, even if they have forms.

**Limit the number of pieces if requests come from strangers.** Time and memory can grow
exponentially when pieces compete for the same copies. These requests can take from seconds to
minutes, and the first can take a gigabyte:
- Many single strokes are asked for in different positions.
- Many strokes that have forms are asked for beside a rare piece.
- Over twelve strokes that have forms are asked for, or fewer whose forms differ widely in their
  stroke counts or in which pieces they're forms of.
- A dozen pieces share forms, and one character has dozens of those.

`pack` chooses the version of the format. Most tables get version 2. One that's beyond its bounds,
such as 255 strokes in a character, gets version 1, which gives the same answers but is about 30
times slower to search. A table with forms gets version 3, which holds its forms and one of the
other two. A file from an earlier release of the package still opens, but pack the table again to
get today's speed and the fourth limit above. An earlier release may not open today's files.

## What's proved, and what's only tested
The claims are in hanparts.stet, and the rules that they cite are in NOTES.md. The proofs about
searches start from the loaded index, and hold for every version. These things are proved:
- **Nothing crashes or runs forever** (rule 7), whatever text is packed, bytes are loaded or pieces
  are asked for. That doesn't cover time, memory or room on the stack.
- **An index holds a proper table,** even if its file was forged. No character is in it twice or
  inside itself, each split has the strokes of its parts, and its forms name only its characters.
  `Index.load` checks each file for that, but a forged one that passes may not be your table.
- **A search shows just the characters that have the pieces** (rules 1 to 3 and 8): at any depth, in
  any of their forms, in the positions asked for, and with a separate copy of each. What a character
  has is subject to the four limits above. Each match has the right `remaining` and
  `in_another_form`, and a search is refused just when a piece isn't in the table.
- **Each character is listed once, with the fewest strokes left first** (rule 4). A list keeps to
  its limit, and is the start of the full one.
- **If all the pieces are exact, the forms play no part in the search** (rule 9).
- **A loop in the splits that `pack` has read is refused** (rule 5), and a `Loop` names the
  characters on one that's there, in order.
- **A part that has no name is never shown,** and its strokes are left unless it's inside a piece
  that was found (part of rule 10).

The proofs rely on the claims of Stet's libraries, some of which are assumed. They also share a few
small definitions with the code: which side is opposite which, what each position asks for, the
order of ties, and how the bits of a version 2 node are read. So the tests compare thousands of
generated searches with a plain model, in tests/plain.tests, that shares none of them.

These things are only tested:
- **An index holds the characters, splits and forms of your text,** and `Index.load` accepts what
  `pack` wrote. That includes how comments and line endings are read, which nested splits count as
  characters, and that a circled number becomes a part with no name (rules 2 and 10).
- A bad line, too many strokes or a wrong checksum is refused with the right reason, and an
  `UnknownPiece` names the right piece.
- A shared piece is stored once, and made-up tables keep to the sizes above (rule 6).
- A table gets the right version, and files from earlier releases still open.
- At full size, twelve radicals with forms are found in under a second, and up to twelve strokes in
  under two. The other times above, and the largest sizes, were measured by hand.
- A program that imports the package can be released (rule 11). slow/release.sh checks that, and
  `stet test` doesn't run it.
