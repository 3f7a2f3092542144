// Times packing, loading and searching a table as large as Unicode's repertoire.

import hanparts { Index, Piece, Position }
import random
import extra/timing
import ../samples/made_up

// Returns some requests, each for `count` of the pieces.
fn requests(from: [Char], count: Size, positions: [Position]) -> timing.Inputs<List<Piece>> {
  var rng = random.new(2)
  timing.inputs(List.filled_by(32, _ => List.filled_by(count, _ => Piece {
    character: made_up.favoring_first(edit rng, from),
    position: positions[rng.below(positions.size)],
  })))
}

fn main() {
  sample = made_up.sample()
  bytes = hanparts.pack(sample.text)
  index = Index.load(bytes)
  Console.print("{sample.size} characters: {sample.text.size} bytes of text, {bytes.size} packed")

  commonest = sample.radicals[..5]
  cases = [
    ("1 rare piece", requests(sample.parts, 1, [:anywhere])),
    ("1 common piece", requests(commonest, 1, [:anywhere])),
    ("2 radicals", requests(sample.radicals, 2, [:anywhere])),
    ("2 common pieces", requests(commonest, 2, [:anywhere])),
    ("3 common, placed", requests(commonest, 3, Position.all)),
    ("12 radicals, placed", requests(sample.radicals, 12, Position.all)),
  ]

  report = timing.run(timing.Options { rounds: 10 }, (edit bench) => {
    bench.time("pack", timing.inputs([0]), _ => hanparts.pack(sample.text).size)
    bench.time("load", timing.inputs([0]), _ => Index.load(bytes).find([], limit: 0).size)
    for (name, inputs) in cases {
      bench.time("{name}, first 20", inputs, pieces => index.find(pieces, limit: 20).size)
      bench.time("{name}, all", inputs, pieces => index.find(pieces).size)
    }
  })

  Console.print(report.text())
}
