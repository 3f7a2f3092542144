// Times tables that are unlike the classroom's: a tiny one, one in which any two pieces may be put
// together, and one with too many strokes for version 2.

import hanparts { Index }
import random
import extra/timing
import ../samples/made_up { Sample }
import ../samples/shorthand { numbered }
import ../samples/students { Students }

// Returns a table with no radicals to speak of.
fn any_pairs(whole_count: Size, part_count: Size, size: Size, most_strokes: Size) -> Sample {
  var rng = random.new(4), text = ""
  names = List.filled_by(size, n => numbered(n))
  for at, name in names {
    if at < whole_count {
      text.add("{name} {1 + rng.below(most_strokes)}\n")
      continue
    }

    halves = List.filled_by(2, _ => made_up.favoring_first(edit rng, names[..min(at, part_count)]))
    text.add("{name} {if rng.chance(0.7) { '⿰' } else { '⿱' }}{halves[0]}{halves[1]}\n")
  }

  Sample { text, radicals: names[..whole_count], parts: names[..part_count], size }
}

fn main() {
  tables = [
    ("tiny", any_pairs(8, 15, 30, 7)),
    ("any pairs", any_pairs(400, 12_000, 100_000, 7)),
    ("many strokes", any_pairs(400, 12_000, 100_000, 200)),
  ]

  for (name, sample) in tables {
    bytes = hanparts.pack(sample.text)
    index = Index.load(bytes)
    var class = Students(sample)
    searches = timing.inputs(class.searches(250))
    report = timing.run(timing.Options { rounds: 10 }, (edit bench) => {
      bench.time("{name}: pack", timing.inputs([0]), _ => hanparts.pack(sample.text).size)
      bench.time("{name}: load", timing.inputs([0]), _ => Index.load(bytes).find([], limit: 0).size)
      bench.time("{name}: search", searches, search => index.find(search.pieces, search.limit).size)
    })

    Console.print(report.text())
  }
}
