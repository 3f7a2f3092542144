// Published tables write a part that has no character of its own as a circled number, which gives
// just its strokes. Unless the table has a line for it, it becomes an unsplit node with no name.
// So, like a group, it can't be asked for and is never shown.
//
// Two parts with as many strokes needn't look alike. So such a node is called vague, as is a group
// that has a vague part, and a vague group never counts as a character. A character isn't vague,
// whatever its parts are.

pub const most_strokes = 20

pub type Strokes = Int where 1 <= it <= most_strokes

// Returns the strokes that a symbol stands for, if it's a circled number.
pub fn strokes_of(symbol: Char) -> Strokes? { Strokes.of(Int(symbol) - Int('①') + 1) }

pub fn with_strokes(strokes: Strokes) -> Char {
  claim strokes_of(result) == strokes

  Char(u32(Int('①') + strokes - 1))
}
