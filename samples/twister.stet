// A Mersenne Twister, with the same numbers as Python's `random.Random(1)`.
//
// by_strokes.stet draws its table from these, and test/strokes.stet checks counts that the owner
// worked out on that very table. Other numbers would make another table, so they mustn't change.
// Anything new should use std's `random`.

pub type Twister { words: List<u32>, at: Size = 0 }

const word_count = 624

pub fn Twister.new() -> Twister {
  var words: List<u32> = [19_650_218]
  for at in 1..word_count { words.push(stirred(words[at - 1], 1_812_433_253) +% u32(at)) }

  for step in 0..2 * word_count - 1 {
    at = 1 + step % (word_count - 1)
    words[at] = if step < word_count {
      (words[at] ^ stirred(words[at - 1], 1_664_525)) +% 1
    } else {
      (words[at] ^ stirred(words[at - 1], 1_566_083_941)) -% u32(at)
    }

    if at == word_count - 1 { words[0] = words[at] }
  }

  words[0] = 0x8000_0000
  Twister { words }
}

fn stirred(word: u32, factor: u32) -> u32 { (word ^ (word >> 30)) *% factor }

fn Twister.next(edit self) -> u32 {
  after = (@at + 1) % word_count
  both = (@words[@at] & 0x8000_0000) | (@words[after] & 0x7fff_ffff)
  var word = @words[(@at + 397) % word_count] ^ (both >> 1) ^ ((both & 1) * 0x9908_b0df)
  (@words[@at], @at) = (word, after)

  word ^= word >> 11
  word ^= (word <<% 7) & 0x9d2c_5680
  word ^= (word <<% 15) & 0xefc6_0000
  word ^ (word >> 18)
}

pub fn Twister.below(edit self, end: Int) -> Int {
  loop {
    number = Int(@next() >> (32 - u32(end).bit_width()))
    if number < end { return number }
  }
}

pub fn Twister.choice(edit self, items: [Char]) -> Char { items[@below(items.size)] }

pub fn Twister.float(edit self) -> F64 {
  high = Int(@next() >> 5)
  F64((high << 26) + (@next() >> 6)) / F64(1 << 53)
}
