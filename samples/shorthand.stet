// Short ways to write characters and requests, for the tests, the scripts and the benchmarks.

import hanparts { Piece, Position }

// Returns a different character for each number, in order from the start of Extension B.
pub fn numbered(n: Int) -> Char { Char.of(u32(0x2_0000 + n)) else panic("not a character") }

// Returns a request for each character of a string, as itself or in any of its forms.
pub fn any_form(characters: Str, position: Position = :anywhere) -> List<Piece> {
  characters.char_list().map(character => Piece { character, position })
}

// Returns a request for each character of a string, only as itself.
pub fn exact(characters: Str) -> List<Piece> {
  any_form(characters).map(piece => Piece { ..piece, is_exact: true })
}
