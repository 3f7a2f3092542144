// Makes up a table as large as Unicode's repertoire, with a similar shape: a few radicals are in
// thousands of characters, and most characters are a radical beside a less common piece.

import random { Rng }

// Unicode's blocks of ideographs, as their first code point and their size.
const blocks = [(0x4e00, 20_992), (0x3400, 6_592), (0x2_0000, 62_000), (0x3_0000, 9_131)]

const whole_count = 400
const radical_count = 214

// Only this many characters are parts of others.
const part_count = 12_000

const common_marks = "⿰⿰⿰⿰⿰⿰⿱⿱⿱".char_list()
const other_marks = "⿴⿵⿶⿷⿸⿹⿺⿻".char_list()

pub type Sample {
  pub text: Text,
  pub radicals: List<Char>,  // the commonest first
  pub parts: List<Char>,
  pub size: Size,
}

pub fn sample() -> Sample {
  var rng = random.new(1), names = List<Char>()
  for (first, size) in blocks {
    for code in first..first + size { names.push(Char.of(u32(code)) else panic("not a character")) }
  }

  // Real code points follow the radicals, which helps the packing. These don't.
  rng.shuffle(edit names)

  var text = ""
  for at, name in names {
    if at < whole_count {
      text.add("{name} {1 + rng.below(7)}\n")
    } else {
      text.add("{name} {random_split(edit rng, names[..min(at, part_count)])}\n")
    }
  }

  Sample { text, radicals: names[..radical_count], parts: names[..part_count], size: names.size }
}

// Returns 500 lines that each give three other forms to a piece, starting with the commonest. The
// forms are drawn from `pool`.
pub fn Sample.lines_of_forms(self, pool: [Char]) -> Text {
  var rng = random.new(5), text = ""
  for piece in @parts[..500] {
    var others = pool.filter(form => form != piece)
    rng.shuffle(edit others)
    text.add("{piece} = {others[0]} {others[1]} {others[2]}\n")
  }

  text
}

// allow(may-not-terminate): it goes a level deeper only one time in ten
fn random_split(edit rng: Rng, earlier: [Char]) -> Text {
  marks = if rng.chance(0.9) { common_marks } else { other_marks }
  mark = marks[rng.below(marks.size)]
  radical = favoring_first(edit rng, earlier[..radical_count])
  other = if rng.chance(0.1) {
    random_split(edit rng, earlier[..whole_count])
  } else {
    "{favoring_first(edit rng, earlier)}"
  }

  if rng.chance(0.75) { "{mark}{radical}{other}" } else { "{mark}{other}{radical}" }
}

pub fn favoring_first(edit rng: Rng, items: [Char]) -> Char {
  items[rng.below(1 + rng.below(1 + rng.below(items.size)))]
}
