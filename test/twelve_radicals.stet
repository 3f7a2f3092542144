// On a table the size of Unicode, a request for twelve radicals with three other forms each takes
// under a second, however common those forms are. One character has all twelve, so that there's
// something to find.

import hanparts { Index, Match, Piece }
import ../samples/made_up

fn main() -> u8 {
  sample = made_up.sample()
  twelve = sample.radicals[..12]
  planted = "A {twelve[..11].map(radical => "⿰{radical}").join("")}{twelve[11]}\n"
  for pool_size in [214, 12, 6] {
    text = sample.text + planted + sample.lines_of_forms(sample.radicals[..pool_size])
    index = Index.load(hanparts.pack(text))

    start = Clock.monotonic()
    matches = index.find(twelve.map(character => Piece { character }))
    time = Clock.monotonic() - start

    Log.line("forms from {pool_size} radicals: {matches.size} found in {time}")
    if matches.first() != Match { character: 'A', remaining: 0 } or time >= 1s { return 1 }
  }

  0
}
