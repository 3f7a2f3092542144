// Times a table as large as Unicode's repertoire that has 500 lines of forms. The fewer radicals
// that the forms are drawn from, the commoner they are, and the more pieces share each.

import hanparts { Index, Piece }
import extra/timing
import ../samples/made_up

fn main() {
  sample = made_up.sample()
  twelve = sample.radicals[..12].map(character => Piece { character })
  exact = twelve.map(piece => Piece { ..piece, is_exact: true })
  cases = [
    ("1 exact", exact[..1]),
    ("1 piece", twelve[..1]),
    ("3 pieces", twelve[..3]),
    ("4 pieces", twelve[..4]),
    ("12 pieces", twelve[..]),
  ]

  for pool_size in [214, 24, 12, 6] {
    text = sample.text + sample.lines_of_forms(sample.radicals[..pool_size])
    bytes = hanparts.pack(text)
    index = Index.load(bytes)
    Console.print("With forms from {pool_size} radicals: {bytes.size} bytes packed")

    report = timing.run(timing.Options { rounds: 3 }, (edit bench) => {
      bench.time("pack", timing.inputs([0]), _ => hanparts.pack(text).size)
      bench.time("load", timing.inputs([0]), _ => Index.load(bytes).find([], limit: 0).size)
      for (name, pieces) in cases {
        bench.time("{name}, first 20", timing.inputs([0]), _ => index.find(pieces, limit: 20).size)
        bench.time("{name}, all", timing.inputs([0]), _ => index.find(pieces).size)
      }
    })

    Console.print(report.text())
  }
}
