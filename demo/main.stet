// Looks up characters in a small table. Each argument is some pieces, with a position in front if
// it's known, as in `left:氵 木木`. One that begins with `=` makes its pieces exact.

import hanparts { Index, Piece, Position }

const characters: Str = embed "characters.txt"

// The table is checked and packed as the program is built, so only the packed bytes are shipped.
const packed_table: List<u8> = hanparts.pack(characters) catch e { panic("{e}") }

fn read_pieces(argument: Str) -> List<Piece>? {
  is_exact = argument.starts_with("=")
  (name, pieces) = match argument.trim_prefix("=").cut(':') {
    (before, some(after)) => (before, after)
    (whole, none) => ("anywhere", whole)
  }

  position = try Position.from_name(name)
  if pieces.is_empty() { return none }
  pieces.char_list().map(character => Piece { character, position, is_exact })
}

fn usage() -> u8 {
  Log.line("Give some pieces, each with a position if you know it, as in: left:氵 木木")
  Log.line("A position is left, right, top, bottom, outer, inner, or a corner such as top_left.")
  Log.line(
    "To find a piece only as itself, and not in its other forms, begin with =, as in =outer:口"
  )
  2
}

fn main() -> u8 {
  var pieces = List<Piece>()
  for argument in Env.args() { pieces.append(read_pieces("{argument}") else return usage()) }
  if pieces.is_empty() { return usage() }

  matches = Index.load(packed_table).find(pieces, limit: 20)
  if matches.is_empty() { Console.print("No character has those pieces.") }
  for each in matches {
    note = if each.in_another_form { ", in another form" } else { "" }
    Console.print("{each.character}  {each.remaining.with_noun("stroke", "strokes")} left{note}")
  }

  0
}
