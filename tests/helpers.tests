// Short ways to write a small table and its answers.

import hanparts { Index, Match, Piece }
import ../samples/versions { filler, pack_as }

// Returns the text of a table that's written with a comma in place of each line ending.
pub fn text_of(lines: Str) -> Text { lines.replace(",", "\n") }

pub fn packed(lines: Str) -> List<u8> { hanparts.pack(text_of(lines)) }

// Returns each match with its strokes left, and a * if it needed another form.
pub fn spelled(matches: [Match]) -> Text {
  matches
    .map(each => "{each.character} {each.remaining}{if each.in_another_form { "*" } else { "" }}")
    .join(", ")
}

// Spells out what a search of a table finds. The test is run with each version.
pub fn found_in(lines: Str, pieces: [Piece], limit: Size? = none) -> Text {
  matches = Index.load(pack_as(each(1, 2), text_of(lines))).find(pieces, limit)
  spelled(matches.filter(each => not pieces.is_empty() or each.character != filler))
}
