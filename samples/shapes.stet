// Makes up tables of 98,000 characters whose shapes make an index larger than made_up.stet's does.

import random { Rng }
import ./shorthand { numbered }

const size = 98_000
const whole_count = 400
const part_count = 12_000
const most_strokes = 40

pub data Shape {
  nested_share: F64,    // of the characters, written with a nested split or a row of three
  radical_count: Size,  // the pieces that each first part is drawn from
}

pub fn text(shape: Shape) -> Text {
  var rng = random.new(1), out = "", strokes = List<Int>()
  while strokes.size < size {
    name = numbered(strokes.size)
    if strokes.size < whole_count {
      strokes.push(1 + rng.below(2))
      out.add("{name} {strokes[strokes.size - 1]}\n")
      continue
    }

    is_nested = rng.chance(shape.nested_share)
    (split, count) = random_split(edit rng, shape, is_nested, strokes)
    out.add("{name} {split}\n")
    strokes.push(count)
  }

  out
}

// Returns a split and its strokes, given the strokes of the characters so far.
fn random_split(edit rng: Rng, shape: Shape, is_nested: Bool, strokes: [Int]) -> (Text, Int) {
  loop {
    var parts: List<Int> = [rng.below(min(strokes.size, shape.radical_count))]
    for _ in 0..1 + Int(is_nested) { parts.push(rng.below(min(strokes.size, part_count))) }
    count = parts.sum(at => strokes[at])
    if count > most_strokes { continue }

    names = parts.map(at => numbered(at))
    mark = if rng.chance(0.7) { '⿰' } else { '⿱' }
    if not is_nested { return ("{mark}{names[0]}{names[1]}", count) }
    if rng.chance(0.5) { return ("⿳{names[0]}{names[1]}{names[2]}", count) }
    return ("{mark}{names[0]}⿱{names[1]}{names[2]}", count)
  }
}
