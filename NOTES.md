# Notes

## Open questions about the spec
- **What does a position mean for a nested piece?** Taken as where it is in the whole character. The
  outermost left-right split around a piece decides left or right, and likewise for top or bottom,
  and for outer or inner. So the 木 of 想 is at the top and on the left, and the 古 of 湖 is on the
  right, although it's the left half of 胡.
- **Where do stroke counts come from?** The table gives them for pieces that aren't split, and a
  split character has the sum of its parts. The remaining strokes are then those of the parts that
  the student didn't name. A dictionary's count can differ, where parts share a stroke.
- **What does the supplied table look like?** The spec gives no format, so it's lines of Unicode's
  Ideographic Description Sequences, with one split for each character.
- **How should three parts in a row be read?** The spec only has splits in two. Taken as the first
  beside the other two, which strains rules 1 and 2: 林 doesn't find `彬 ⿲木木彡`, and 圭 on the right
  finds `街 ⿲彳圭亍`. Writing `⿰林彡` mends the first. The alternatives are a middle position, which
  needs a new format, or refusing ⿲ and ⿳.
- **Which character is a nested split, if several have that split?** Taken as the first in the order
  of ties. So if 土 and 士 are both `⿱十一`, then `吉 ⿱⿱十一口` is found by 土 and not by 士. Writing
  `⿱士口` mends it. The alternative is to refuse such a line, so that its author has to choose.
- **Should a request have a most number of pieces?** The spec gives none, so there's none. But a
  request for 16 can take most of a minute and a gigabyte (README.md has the figures), which is too
  much for a tablet. A limit would also refuse some requests that are quick.

## Rules that must always hold
1. If my pieces are in a character, I find it, however deeply they're nested.
2. I'm never shown a character that lacks my pieces, or has them somewhere other than where I said.
3. No stroke counts twice. Asking for a piece twice takes two copies, and a piece that's inside
   another one that I asked for isn't a second piece.
4. The characters with the fewest strokes left come first, and a short list is the start of the
   full one.
5. A table in which a character contains itself is refused, and I'm shown a loop that's really there.
6. A shared piece is stored once, and all of Unicode's characters fit in about a megabyte.
7. A bad table or a damaged file is refused with a reason, and never crashes the tablet.

## Other rules
- A character matches itself, with no strokes left, but not in any position.
- Ties are in Unicode's order, starting from 一, so Extension A and the radicals' blocks come last.
- A search for no pieces returns every character. A piece that isn't in the table is an error.
- A nested split that spells out a listed character counts as that character, so `⿱木⿰木木` has a
  林.
- Characters with the same split, such as 土 and 士, stay different pieces. So do a piece's variant
  forms, such as 水 and 氵.
- An overlay gives its parts no position, and an enclosure only outer and inner. So the 辶 of 连 isn't
  on the left.
- A line ends with LF, CR LF or CR, or with Unicode's U+0085, U+2028 or U+2029, even in a comment.
- A line with both a stroke count and a split is refused, as is a second line for a character. So
  are the marks ⿾, ⿿ and ㇯, since they name a piece that can't be seen as it is.
- A file in which one character is listed twice is refused as damaged, even if its checksum is right.
- If a table has several loops, one is reported.
- A character may have up to 2^32 - 1 strokes.
- A table is packed as the slower version 1, and not refused, if it has any of these: a character of
  over 255 strokes, a piece under more than 32 levels of stems, over 262,144 characters and nested
  splits (counting repeats), over 65,535 pieces that are unsplit or inside others, or over 262,144
  strokes in all of its radicals that are split. src/forest/forest.stet says what stems and radicals
  are.
