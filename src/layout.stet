// The ways in which a character splits in two.

// Where a part lies in the split that holds it. Overlaid parts are drawn through each other.
pub type Side = left | right | top | bottom | outer | inner | overlaid

// Returns the side of a split's other part.
pub fn Side.opposite(self) -> Side {
  match self {
    :left => :right
    :right => :left
    :top => :bottom
    :bottom => :top
    :outer => :inner
    :inner => :outer
    :overlaid => :overlaid
  }
}

// A part of a split, as its position in some list of nodes, and the side that it's on.
pub data Part { node: Size, side: Side }

// Each case is one of Unicode's Ideographic Description Characters. The enclosures all have an
// outer and an inner part, but are kept apart since they draw different pieces.
pub table Layout   | mark: Char | first: Side | second: Side {
  across           | '⿰'       | :left       | :right
  down             | '⿱'       | :top        | :bottom
  surrounded       | '⿴'       | :outer      | :inner
  from_above       | '⿵'       | :outer      | :inner
  from_below       | '⿶'       | :outer      | :inner
  from_left        | '⿷'       | :outer      | :inner
  from_upper_left  | '⿸'       | :outer      | :inner
  from_upper_right | '⿹'       | :outer      | :inner
  from_lower_left  | '⿺'       | :outer      | :inner
  overlay          | '⿻'       | :overlaid   | :overlaid
  from_right       | '⿼'       | :outer      | :inner
  from_lower_right | '⿽'       | :outer      | :inner
}

// Whether Unicode uses this character to describe a layout, even one that isn't supported here.
pub fn is_mark(character: Char) -> Bool { character is '⿰'..='⿿' | '㇯' }

// Returns a mark's layout and the number of parts that follow it. The marks for mirroring, turning
// and subtracting have none, since the piece that they name isn't there to be seen.
pub fn of_mark(mark: Char) -> (Layout, Int)? {
  match mark {
    '⿲' => (:across, 3)
    '⿳' => (:down, 3)
    else => (try Layout.all.first_where(layout => layout.mark == mark), 2)
  }
}
