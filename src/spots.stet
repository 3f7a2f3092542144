// Says where a nested piece is in the whole character.
//
// On the way down from the character to a piece, the first left-right split decides whether the
// piece is left or right, and later ones only move it within that half. The same goes for top and
// bottom, and for outer and inner.

import ./layout { Side }

// Where the student sees a piece.
pub type Position =
  | anywhere
  | left
  | right
  | top
  | bottom
  | outer
  | inner
  | top_left
  | top_right
  | bottom_left
  | bottom_right

pub const spot_count = 27

// What the splits above a piece have decided. It has a digit in base 3 for each pair of sides,
// which is 0 until one of the two is chosen.
pub type Spot = Int where 0 <= it < spot_count

pub const whole_character: Spot = 0

// Returns the spot of a part that's on one side of a piece.
pub fn enter(spot: Spot, side: Side) -> Spot {
  // A split decides its own direction unless one further out has, and changes nothing else.
  claim every other: Side {
    is_on(result, other) == (is_on(spot, other) or (other == side and is_open(spot, side)))
  }

  (unit, digit) = digit_of(side) else return spot
  if spot / unit % 3 == 0 { spot + unit * digit } else { spot }
}

// Returns the spot of a piece, given its spot in a part, and that part's own.
pub fn within(outer: Spot, inner: Spot) -> Spot {
  decided(outer % 3, inner % 3)
    + 3 * decided(outer / 3 % 3, inner / 3 % 3)
    + 9 * decided(outer / 9, inner / 9)
}

fn decided(outer: Int, inner: Int) -> Int {
  if outer != 0 { outer } else { inner }
}

const is_within_right: Bool = every outer in 0..spot_count {
  within(outer, 0) == outer and every inner in 0..spot_count {
    Side.all.all(
      side => within(enter(outer, side), inner) == within(outer, within(enter(0, side), inner))
    )
  }
}

// It doesn't matter whether a spot is worked out from the top down or from the bottom up.
pub proof fn within_follows_enter(outer: Spot, side: Side, inner: Spot) {
  claim within(outer, 0) == outer
  claim within(enter(outer, side), inner) == within(outer, within(enter(0, side), inner))

  prove is_within_right
}

// Whether a split could still put a piece on this side.
spec fn is_open(spot: Spot, side: Side) -> Bool {
  match side {
    :left | :right => not is_on(spot, :left) and not is_on(spot, :right)
    :top | :bottom => not is_on(spot, :top) and not is_on(spot, :bottom)
    :outer | :inner => not is_on(spot, :outer) and not is_on(spot, :inner)
    :overlaid => false
  }
}

pub fn fits(spot: Spot, position: Position) -> Bool {
  match position {
    :anywhere => true
    :left => is_on(spot, :left)
    :right => is_on(spot, :right)
    :top => is_on(spot, :top)
    :bottom => is_on(spot, :bottom)
    :outer => is_on(spot, :outer)
    :inner => is_on(spot, :inner)
    :top_left => is_on(spot, :top) and is_on(spot, :left)
    :top_right => is_on(spot, :top) and is_on(spot, :right)
    :bottom_left => is_on(spot, :bottom) and is_on(spot, :left)
    :bottom_right => is_on(spot, :bottom) and is_on(spot, :right)
  }
}

pub fn is_on(spot: Spot, side: Side) -> Bool {
  (unit, digit) = digit_of(side) else return false
  spot / unit % 3 == digit
}

// Returns the place value of a side's digit, and the digit.
table digit_of(side: Side) -> (Int, Int)? {
  :left     => (1, 1)
  :right    => (1, 2)
  :top      => (3, 1)
  :bottom   => (3, 2)
  :outer    => (9, 1)
  :inner    => (9, 2)
  :overlaid => none
}
