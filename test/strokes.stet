// On a table of 98,000 characters that's split down to strokes, a request for up to twelve of the
// five strokes takes under two seconds, although each has other forms.

import hanparts { Index, Match, Piece }
import random
import ../samples/by_strokes
import ../samples/shorthand { any_form }
import ../samples/versions { pack_as }

data Wrong { what: Text }

fn main() {
  text = by_strokes.text(98_000)
  index = Index.load(hanparts.pack(text))
  try_each_size(index, Index.load(hanparts.pack(by_strokes.in_plain_strokes(text))))

  ten = found_in_time(index, any_form("丶乙一丨丿乙一一丨乙"))
  if counts_of(ten) != (30_779, 283) { fail Wrong { what: "ten found {counts_of(ten)}" } }

  twelve = found_in_time(index, any_form("丶乙一丨丿乙一一丨乙丿丶"))
  if counts_of(twelve) != (20_243, 174) { fail Wrong { what: "twelve found {counts_of(twelve)}" } }
  firsts = "\u{20a18}\u{21385}\u{213ee}".char_list()
  if twelve[..3]
      != firsts.map(character => Match { character, remaining: 0, in_another_form: true }) {
    fail Wrong { what: "twelve began with {twelve[..3]}" }
  }

  version_1 = Index.load(pack_as(1, text))
  if found_in_time(version_1, any_form("丶乙一丨丿乙一一丨乙丿丶")) != twelve {
    fail Wrong { what: "version 1 found others" }
  }
}

// Draws requests from a few of the strokes or from all, and with some of them exact. With none
// exact, they find what they would if each form were written as its plain stroke.
fn try_each_size(index: Index, plain: Index) {
  var rng = random.new(1)
  for size in 1..=12 {
    for kind_count in [1, 2, 5] {
      from = rng.sample(any_form("一丨丿丶乙"), kind_count)
      pieces = List.filled_by(size, _ => from[rng.below(kind_count)])
      if characters_of(found_in_time(index, pieces)) != characters_of(plain.find(pieces)) {
        fail Wrong { what: "{pieces} found other characters than in the plain table" }
      }

      _ = found_in_time(index, pieces.map(piece => Piece { ..piece, is_exact: rng.chance(0.5) }))
    }
  }
}

// This leaves out the strokes, since a form only matches its piece in the table that has forms.
fn characters_of(matches: [Match]) -> Map<Char, Size> {
  Map.of(
    matches.filter(each => each.character >= '\u{20000}'),
    each => (each.character, each.remaining),
  )
}

// Returns the number of matches, and of those that needed no other form.
fn counts_of(matches: [Match]) -> (Int, Int) {
  (matches.size, matches.count(each => not each.in_another_form))
}

// Returns all of the matches, once it has timed a search with a limit and one without.
fn found_in_time(index: Index, pieces: [Piece]) -> List<Match> {
  request = pieces.map(piece => "{if piece.is_exact { "=" } else { "" }}{piece.character}").join("")
  answers = [some(Size(20)), none].map(limit => {
    start = Clock.monotonic()
    matches = index.find(pieces, limit)
    time = Clock.monotonic() - start
    Log.line("{request}: {matches.size} found in {time}")
    if time >= 2s { fail Wrong { what: "{request} took {time}" } }
    matches
  })

  if answers[0] != answers[1].first_items(20) { fail Wrong { what: "{request} began otherwise" } }
  answers[1]
}
