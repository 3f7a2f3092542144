// Makes up a table that splits its characters down to single strokes, and gives the five kinds of
// stroke their other forms. It has to stay the same, since test/strokes.stet checks counts on it.

import ./shorthand { numbered }
import ./twister { Twister }

const kinds = "一丨丿丶乙".char_list()
const forms = ["㇀", "亅", "㇒", "㇏", "㇕㇆㇇㇟㇜㇗㇙㇖"].map(others => others.char_list())
const percent_up_to = [30.0, 49.0, 65.0, 82.0]  // how common the kinds are

const most_strokes = 30
const drawn_count = 400
const radical_count = 214

pub fn text(size: Size) -> Text {
  var rng = Twister(), out = "", strokes = List<Int>()
  for at, kind in kinds {
    for stroke in [kind] + forms[at] { out.add("{stroke} 1\n") }
  }

  while strokes.size < size {
    (split, count) = random_split(edit rng, strokes, size / 8)
    if count > most_strokes { continue }
    out.add("{numbered(strokes.size)} {split}\n")
    strokes.push(count)
  }

  for at, kind in kinds {
    out.add("{kind} ={forms[at].map(form => " {form}").join("")}\n")
  }

  out
}

// Returns that table with each form in a split written as its plain stroke, and no lines of forms.
pub fn in_plain_strokes(text: Str) -> Text {
  var out = ""
  for line in text.lines().filter(line => not line.contains("=")) {
    for at, symbol in line.char_list() {
      kind = forms.find_where(others => at > 0 and others.has(symbol))
      out.push_char(if kind is some(number) { kinds[number] } else { symbol })
    }

    out.push('\n')
  }

  out
}

// Returns the next character's split and its strokes, given the strokes of those before it.
fn random_split(edit rng: Twister, strokes: [Int], part_count: Size) -> (Text, Int) {
  if strokes.size < drawn_count {
    count = 2 + rng.below(6)
    return (drawn(edit rng, count), count)
  }

  mark = rng.choice(['⿰', '⿰', '⿱'])
  radical = rng.below(1 + rng.below(radical_count))
  other = rng.below(1 + rng.below(min(strokes.size, part_count)))
  ("{mark}{numbered(radical)}{numbered(other)}", strokes[radical] + strokes[other])
}

// allow(may-not-terminate): each level has fewer strokes
fn drawn(edit rng: Twister, count: Int) -> Text {
  if count == 1 {
    percent = 100.0 * rng.float()
    at = percent_up_to.count(end => end <= percent)
    is_form = rng.float() < if kinds[at] == '乙' { 0.9 } else { 0.2 }
    return "{if is_form { rng.choice(forms[at]) } else { kinds[at] }}"
  }

  cut = 1 + rng.below(count - 1)
  "{rng.choice(['⿰', '⿱', '⿻', '⿵'])}{drawn(edit rng, cut)}{drawn(edit rng, count - cut)}"
}
