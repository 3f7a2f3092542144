# Notes

## Open questions about the spec
- **Should rule 6's megabyte hold however much of a table is nested?** Taken as no, since that would
  need a new format. It isn't promised where over 40% of the characters have a nested split or a row
  of three, which is the most that the owner tried. README.md gives that limit.

## Rules that must always hold
1. If my pieces are in a character, I find it, however deeply they're nested.
2. I'm never shown a character that lacks my pieces, or has them somewhere other than where I said.
   Circled numbers that match those of my piece aren't enough to show that a character has it.
3. No stroke counts twice. Asking for a piece twice takes two copies, and a piece that's inside
   another one that I asked for isn't a second piece.
4. The characters with the fewest strokes left come first, and a short list is the start of the
   full one.
5. A table in which a character contains itself is refused, and I'm shown a loop that's really
   there.
6. A shared piece is stored once, and all of Unicode's characters pack to under a megabyte. An index
   may take more, within the range that README.md gives.
7. A bad table or a damaged file is refused with a reason, and never crashes the tablet.
8. In rules 1 to 3, a piece that isn't exact may be there as itself or as any of its forms. So I'm
   shown just the characters that I'd find by trying every form of each piece myself, each once,
   with its fewest strokes left.
9. If all my pieces are exact, I get the answer that the table would give without its forms.
10. A circled number that has no line is never shown to me, and its strokes are always among those
    left, unless it's inside a piece that I asked for.
11. My program that imports the package can be released, with no proof work of mine.

## Other rules
- A split character has the sum of its parts' strokes, up to 2^32 - 1. A dictionary's count can
  differ, where parts share a stroke.
- The outermost left-right split around a piece decides whether it's left or right, and likewise for
  top or bottom, and for outer or inner. So the 木 of 想 is at the top and on the left, and the 圭 of
  `街 ⿲彳圭亍` is on the right. An overlay gives its parts no position.
- A character matches itself, with no strokes left, but not in any position.
- Ties are in Unicode's order, starting from 一, so Extension A and the radicals' blocks come last.
- A request may have any number of pieces, and one for none returns every character.
- Characters with the same split, such as 土 and 士, stay different pieces.
- A line ends with LF, CR LF or CR, or with Unicode's U+0085, U+2028 or U+2029, even in a comment.
- A line with both a stroke count and a split is refused, as is a second line for a character. So
  are the marks ⿾, ⿿ and ㇯, since they name a piece that can't be seen as it is.
- A file in which one character is listed twice is refused as damaged, even if its checksum is
  right.
- If a table has several loops, one is reported.
- A table is packed as the slower version 1, and not refused, if it has any of these: a character of
  over 255 strokes, a piece under more than 32 levels of stems, over 262,144 characters and nested
  splits (counting repeats), over 65,535 pieces that are unsplit or inside others, or over 262,144
  strokes in all of its radicals that are split. Each circled number that it uses counts as one
  unsplit character. src/forest/forest.stet says what stems and radicals are.

## Rules for other forms
- A line gives forms just when its second word is `=`, so `=` can still be a character's name.
- A character may be a form of several pieces, and two pieces may be forms of each other.
- A line of forms is refused if it has no forms, has a word of several characters, names a form
  twice or gives a piece as its own form.
- A file whose forms break the rules for lines of forms is refused as damaged, even if its checksum
  is right.
- A table the size of Unicode with 500 lines of forms keeps to rule 6. If its characters are like
  real ones, a request for twelve different radicals, each with three other forms, takes under a
  second.
- In a table of 98,000 characters that's split down to strokes, as samples/by_strokes.stet's is, any
  request for up to twelve of the five strokes, with no positions, takes under two seconds.

## Rules for circled numbers
- One of ① to ⑳ may stand wherever a part may, any number of times. Others, such as ⓪ and ㉑, aren't
  special.
- If it has no line, a line of forms that names it is refused. So is a line that has only a circled
  number in place of a count or a split, such as `甲 ③`.
- Only one that's written in a nested split stops that counting as a character. With `不 ⿱一③`, a
  nested `⿱不口` still counts as 否.
- A file from an earlier release, in which such a split does count as a character, gives the answers
  that it did until its table is packed again.
