// On a table of 98,000 characters that's split down to strokes, a request for up to twelve of the
// five strokes takes under two seconds, although each has other forms.

import hanparts { Index, Match, Piece }
import ../bench/by_strokes

data Wrong { what: Text }

fn main() {
  index = Index.load(hanparts.pack(by_strokes.text(98_000)))

  ten = found_in_time(index, any_form("丶乙一丨丿乙一一丨乙"))
  if counts_of(ten) != (30_779, 283) { fail Wrong { what: "ten found {counts_of(ten)}" } }

  twelve = found_in_time(index, any_form("丶乙一丨丿乙一一丨乙丿丶"))
  if counts_of(twelve) != (20_243, 174) { fail Wrong { what: "twelve found {counts_of(twelve)}" } }
  firsts = "\u{20a18}\u{21385}\u{213ee}".char_list()
  if twelve[..3]
      != firsts.map(character => Match { character, remaining: 0, in_another_form: true }) {
    fail Wrong { what: "twelve began with {twelve[..3]}" }
  }
}

fn any_form(strokes: Str) -> List<Piece> {
  strokes.char_list().map(character => Piece { character })
}

// Returns the number of matches, and of those that needed no other form.
fn counts_of(matches: [Match]) -> (Int, Int) {
  (matches.size, matches.count(each => not each.in_another_form))
}

// Returns all of the matches, once it has timed a search with a limit and one without.
fn found_in_time(index: Index, pieces: [Piece]) -> List<Match> {
  request = pieces.map(piece => "{if piece.is_exact { "=" } else { "" }}{piece.character}").join("")
  answers = [some(Size(20)), none].map(limit => {
    start = Clock.monotonic()
    matches = index.find(pieces, limit)
    time = Clock.monotonic() - start
    Log.line("{request}: {matches.size} found in {time}")
    if time >= 2s { fail Wrong { what: "{request} took {time}" } }
    matches
  })

  if answers[0] != answers[1].first_items(20) { fail Wrong { what: "{request} began otherwise" } }
  answers[1]
}
