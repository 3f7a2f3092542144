// Times a classroom's use of a full-size table: it's packed once, and then loaded and searched in
// each of 200 lessons. The last line is a digest of the answers, for comparing two builds.

import hanparts { Index }
import ../samples/made_up
import ../samples/students { Students }

const lesson_count = 200
const searches_per_lesson = 250

fn main() {
  sample = made_up.sample()
  var class = Students(sample)
  searches = class.searches(lesson_count * searches_per_lesson)

  start = Clock.monotonic()
  bytes = hanparts.pack(sample.text)
  packing = Clock.monotonic() - start

  var loading = 0s, found = 0, digest = u64(0)
  for lesson in searches.chunks(searches_per_lesson) {
    before = Clock.monotonic()
    index = Index.load(bytes)
    loading += Clock.monotonic() - before
    for search in lesson {
      matches = index.find(search.pieces, search.limit)
      found += matches.size
      for each in matches.last_items(2) {
        digest = digest *% 1_000_003 +% u64(Int(each.character) + each.remaining)
      }
    }
  }

  total = Clock.monotonic() - start
  Log.line("pack {packing}, load {loading}, search {total - packing - loading}, in all {total}")
  Log.line("{bytes.size} bytes packed")
  Console.print("{found} matches, with digest {digest}")
}
