# Notes

## Open questions about the spec
- **Should rule 6's megabyte hold however much of a table is nested?** Taken as no, since that would
  need a new format. It isn't promised where over 40% of the characters have a nested split or a row
  of three, which is the most that the owner tried. README.md gives that limit.

## Rules that must always hold
1. If my pieces are in a character, I find it, however deeply they're nested.
2. I'm never shown a character that lacks my pieces, or has them somewhere other than where I said.
   Circled numbers that match those of my piece aren't enough to show that a character has it.
3. No stroke counts twice. Asking for a piece twice takes two copies, and a piece that's inside
   another one that I asked for isn't a second piece.
4. The characters with the fewest strokes left come first, and a short list is the start of the
   full one.
5. A table in which a character contains itself is refused, and I'm shown a loop that's really
   there.
6. A shared piece is stored once, and all of Unicode's characters pack to under a megabyte. An index
   may take more, within the range that README.md gives.
7. A bad table or a damaged file is refused with a reason, and never crashes the tablet.
8. In rules 1 to 3, a piece that isn't exact may be there as itself or as any of its forms. So I'm
   shown just the characters that I'd find by trying every form of each piece myself, each once,
   with its fewest strokes left.
9. If all my pieces are exact, I get the answer that the table would give without its forms.
10. A circled number that has no line is never shown to me, and its strokes are always among those
    left, unless it's inside a piece that I asked for.
11. My program that imports the package can be released, with no proof work of mine.

## Other rules
- A table is lines of Unicode's Ideographic Description Sequences, with one split for each
  character.
- The table gives the strokes of pieces that aren't split, and a split character has the sum of its
  parts. A dictionary's count can differ, where parts share a stroke.
- A position is where a piece is in the whole character. The outermost left-right split around it
  decides left or right, and likewise for top or bottom, and for outer or inner. So the 木 of 想 is
  at the top and on the left, and the 古 of 湖 is on the right, although it's the left half of 胡.
- Three parts in a row are the first beside the other two. So 林 doesn't find `彬 ⿲木木彡`, and 圭 on
  the right finds `街 ⿲彳圭亍`.
- A request may have any number of pieces.
- A character matches itself, with no strokes left, but not in any position.
- Among matches with as many strokes left, those that needed no other form come first. Then ties are
  in Unicode's order, starting from 一, so Extension A and the radicals' blocks come last.
- A search for no pieces returns every character. A piece that isn't in the table is an error.
- A nested split that spells out a listed character counts as that character, so `⿱木⿰木木` has a
  林, but only if it's grouped and ordered the same way. If several have that split, it counts as the
  first in the order of ties. The rules for circled numbers make an exception.
- Characters with the same split, such as 土 and 士, stay different pieces.
- An overlay gives its parts no position, and an enclosure only outer and inner. So the 辶 of 连 isn't
  on the left.
- A line ends with LF, CR LF or CR, or with Unicode's U+0085, U+2028 or U+2029, even in a comment.
- A line with both a stroke count and a split is refused, as is a second line for a character. So
  are the marks ⿾, ⿿ and ㇯, since they name a piece that can't be seen as it is.
- A file in which one character is listed twice is refused as damaged, even if its checksum is
  right.
- If a table has several loops, one is reported.
- A character may have up to 2^32 - 1 strokes.
- A table is packed as the slower version 1, and not refused, if it has any of these: a character of
  over 255 strokes, a piece under more than 32 levels of stems, over 262,144 characters and nested
  splits (counting repeats), over 65,535 pieces that are unsplit or inside others, or over 262,144
  strokes in all of its radicals that are split. Each circled number that it uses counts as one
  unsplit character. src/forest/forest.stet says what stems and radicals are.

## Rules for other forms
- A line such as `心 = 忄 ⺗` gives a piece's other forms. It may stand anywhere. A line is of this
  kind just when its second word is `=`, so `=` can still be a character's name.
- Forms work one way, and for one step. A character may be a form of several pieces, and two pieces
  may be forms of each other.
- Only a piece that's asked for changes form, and not its parts. So 呆 doesn't find 困.
- A line of forms is refused if it has no forms, has a word of several characters, names a character
  that has no ordinary line, names a form twice, gives a piece as its own form, or is the second for
  its piece. A file whose forms break these rules is refused as damaged, even if its checksum is
  right.
- The strokes left are the character's, less those of the copies that were found, in the way that
  leaves fewest. A match needed another form if that few can't be left with every piece as itself.
- A table the size of Unicode with 500 lines of forms keeps to rule 6. If its characters are like
  real ones, a request for twelve different radicals, each with three other forms, takes under a
  second.
- In a table of 98,000 characters that's split down to strokes, as samples/by_strokes.stet's is, any
  request for up to twelve of the five strokes, with no positions, takes under two seconds.

## Rules for circled numbers
- In a split, each of ① to ⑳ is an unsplit part with that many strokes, and needs no line. It may
  stand wherever a part may, any number of times. Others, such as ⓪ and ㉑, aren't special.
- It isn't a character, so asking for it is refused. So is a line of forms that names it, and a line
  that has only it in place of a count or a split.
- One that has an ordinary line, anywhere in the table, is an ordinary character throughout.
- A nested split counts as no character if one that has no line is written in it, at any depth. That
  includes the last two parts of a row of three. Its other parts are still found. With `不 ⿱一③`, a
  nested `⿱不口` has none written in it, and counts as 否.
- A table that was packed before that rule still opens, and gives the answers that it did until it's
  packed again.
