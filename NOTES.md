# Notes

## Open questions about the spec
- **What does a position mean for a nested piece?** Taken as where it is in the whole character. The
  outermost left-right split around a piece decides left or right, and likewise for top or bottom,
  and for outer or inner. So the 木 of 想 is at the top and on the left, and the 古 of 湖 is on the
  right, although it's the left half of 胡.
- **Where do stroke counts come from?** The table gives them for pieces that aren't split, and a
  split character has the sum of its parts. The remaining strokes are then those of the parts that
  the student didn't name. A dictionary's count can differ, where parts share a stroke.
- **What does the supplied table look like?** The spec gives no format, so it's lines of Unicode's
  Ideographic Description Sequences, with one split for each character.

## Rules that must always hold
1. If my pieces are in a character, I find it, however deeply they're nested.
2. I'm never shown a character that lacks my pieces, or has them somewhere other than where I said.
3. No stroke counts twice. Asking for a piece twice takes two copies, and a piece that's inside
   another one that I asked for isn't a second piece.
4. The characters with the fewest strokes left come first, and a short list is the start of the
   full one.
5. A table in which a character contains itself is refused, and I'm shown a loop that's really there.
6. A shared piece is stored once, and all of Unicode's characters fit in about a megabyte.
7. A bad table or a damaged file is refused with a reason, and never crashes the tablet.
