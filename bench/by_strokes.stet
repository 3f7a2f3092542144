// Makes up a table that splits its characters down to single strokes, and gives the five kinds of
// stroke their other forms. It's the one that the Python in REVIEWS.md writes.

const kinds = "一丨丿丶乙".char_list()
const forms = ["㇀", "亅", "㇒", "㇏", "㇕㇆㇇㇟㇜㇗㇙㇖"].map(others => others.char_list())
const percent_up_to = [30.0, 49.0, 65.0, 82.0]  // how common the kinds are

const most_strokes = 30
const drawn_count = 400
const radical_count = 214

pub fn text(size: Size) -> Text {
  var rng = Twister(), out = "", strokes = List<Int>()
  for at, kind in kinds {
    for stroke in [kind] + forms[at] { out.add("{stroke} 1\n") }
  }

  while strokes.size < size {
    (split, count) = random_split(edit rng, strokes, size / 8)
    if count > most_strokes { continue }
    out.add("{numbered(strokes.size)} {split}\n")
    strokes.push(count)
  }

  for at, kind in kinds {
    out.add("{kind} ={forms[at].map(form => " {form}").join("")}\n")
  }

  out
}

// Returns that table with each form in a split written as its plain stroke, and no lines of forms.
pub fn in_plain_strokes(text: Str) -> Text {
  var out = ""
  for line in text.lines().filter(line => not line.contains("=")) {
    for at, symbol in line.char_list() {
      kind = forms.find_where(others => at > 0 and others.has(symbol))
      out.push_char(if kind is some(number) { kinds[number] } else { symbol })
    }

    out.push('\n')
  }

  out
}

fn numbered(n: Int) -> Char { Char.of(u32(0x2_0000 + n)) else panic("not a character") }

// Returns the next character's split and its strokes, given the strokes of those before it.
fn random_split(edit rng: Twister, strokes: [Int], part_count: Size) -> (Text, Int) {
  if strokes.size < drawn_count {
    count = 2 + rng.below(6)
    return (drawn(edit rng, count), count)
  }

  mark = rng.choice(['⿰', '⿰', '⿱'])
  radical = rng.below(1 + rng.below(radical_count))
  other = rng.below(1 + rng.below(min(strokes.size, part_count)))
  ("{mark}{numbered(radical)}{numbered(other)}", strokes[radical] + strokes[other])
}

// allow(may-not-terminate): each level has fewer strokes
fn drawn(edit rng: Twister, count: Int) -> Text {
  if count == 1 {
    percent = 100.0 * rng.float()
    at = percent_up_to.count(end => end <= percent)
    is_form = rng.float() < if kinds[at] == '乙' { 0.9 } else { 0.2 }
    return "{if is_form { rng.choice(forms[at]) } else { kinds[at] }}"
  }

  cut = 1 + rng.below(count - 1)
  "{rng.choice(['⿰', '⿱', '⿻', '⿵'])}{drawn(edit rng, cut)}{drawn(edit rng, count - cut)}"
}

// The numbers of Python's `random.Random(1)`, which is a Mersenne Twister.
type Twister { words: List<u32>, at: Size = 0 }

const word_count = 624

fn Twister.new() -> Twister {
  var words: List<u32> = [19_650_218]
  for at in 1..word_count { words.push(stirred(words[at - 1], 1_812_433_253) +% u32(at)) }

  for step in 0..2 * word_count - 1 {
    at = 1 + step % (word_count - 1)
    words[at] = if step < word_count {
      (words[at] ^ stirred(words[at - 1], 1_664_525)) +% 1
    } else {
      (words[at] ^ stirred(words[at - 1], 1_566_083_941)) -% u32(at)
    }

    if at == word_count - 1 { words[0] = words[at] }
  }

  words[0] = 0x8000_0000
  Twister { words }
}

fn stirred(word: u32, factor: u32) -> u32 { (word ^ (word >> 30)) *% factor }

fn Twister.next(edit self) -> u32 {
  after = (@at + 1) % word_count
  both = (@words[@at] & 0x8000_0000) | (@words[after] & 0x7fff_ffff)
  var word = @words[(@at + 397) % word_count] ^ (both >> 1) ^ ((both & 1) * 0x9908_b0df)
  (@words[@at], @at) = (word, after)

  word ^= word >> 11
  word ^= (word <<% 7) & 0x9d2c_5680
  word ^= (word <<% 15) & 0xefc6_0000
  word ^ (word >> 18)
}

fn Twister.below(edit self, end: Int) -> Int {
  loop {
    number = Int(@next() >> (32 - u32(end).bit_width()))
    if number < end { return number }
  }
}

fn Twister.choice(edit self, items: [Char]) -> Char { items[@below(items.size)] }

fn Twister.float(edit self) -> F64 {
  high = Int(@next() >> 5)
  F64((high << 26) + (@next() >> 6)) / F64(1 << 53)
}
