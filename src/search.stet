// What a search is asked for, and what it returns.

import ./spots { Position }

// Something that the student recognizes, and where she sees it. One that's exact is found only as
// itself, and not in its other forms.
pub data Piece { character: Char, position: Position = :anywhere, is_exact: Bool = false }

// `remaining` counts the character's strokes that aren't in the copies that were found. A match is
// `in_another_form` if that few can't be left with every piece found as itself.
pub data Match { character: Char, remaining: Size, in_another_form: Bool = false }

pub data UnknownPiece { character: Char }

UnknownPiece is Shown {
  fn text(self) -> Text { "the table has no piece {@character}" }
}
