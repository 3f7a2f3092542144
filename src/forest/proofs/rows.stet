// What the quick reader proves of each table that it returns, and how its stages get there.

part of rows

// There's a row for each character at most, and for as many groups as a forest has nodes.
pub const max_rows = 1 << 21

// Each row has some strokes, and a split has those of its parts. `order` has the rows that are
// needed, once each and with the fewest strokes first.
pub spec fn Table.is_sound(self) -> Bool {
  @rows.size < max_rows
    and are_counted(@rows)
    and (every row in @rows { row.strokes > 0 and row.rank <= unnamed_rank })
    and @order.all_distinct(at => at)
    and is_by_strokes(@rows, @order)
    and every at in @order {
      @rows[at].kind != :split or (@order.has(@rows[at].first) and @order.has(@rows[at].second))
    }
}

pub spec fn is_by_strokes(rows: [Row], order: [u32]) -> Bool {
  (every at in order { at < rows.size }) and every j in 0..order.size {
    every i in 0..j { rows[order[i]].strokes <= rows[order[j]].strokes }
  }
}

// Whether each row that has been counted is listed, and has the strokes of its parts.
pub spec fn are_counted(rows: [Row]) -> Bool {
  every row in rows {
    max(row.first, row.second) < rows.size and match row.kind {
      :unlisted => row.strokes == 0
      :whole => true
      :split => row.strokes == 0
        or (rows[row.first].strokes > 0
          and rows[row.second].strokes > 0
          and row.strokes == rows[row.first].strokes + rows[row.second].strokes)
    }
  }
}

pub spec fn has_part(row: Row, inner: u32) -> Bool {
  row.kind == :split and (row.first == inner or row.second == inner)
}

// Rule 5: in a table that this reader takes, going down from a row to its parts never comes back.
pub proof fn no_loop_is_taken(text: Str, path: [u32]) {
  claim if read(text) returns some(table) {
    if path.size > 1 and every i in 1..path.size {
      table.rows.get(path[i - 1]) is some(row) and has_part(row, path[i])
    } {
      path[0] != path[path.size - 1]
    }
  }

  if read(text) returns some(table) { strokes_fall(table, path, path.size - 1) }
}

proof fn strokes_fall(table: Table, path: [u32], last: Int) {
  require table.is_sound(), last < path.size
  claim if last > 0 and every i in 1..path.size {
    table.rows.get(path[i - 1]) is some(row) and has_part(row, path[i])
  } {
    path[last] < table.rows.size
      and path[0] < table.rows.size
      and table.rows[path[last]].strokes < table.rows[path[0]].strokes
  }

  decreases last

  if last > 1 { strokes_fall(table, path, last - 1) }
}

spec fn has_more_counts(rows: [Row], earlier: [Row]) -> Bool {
  rows.size == earlier.size and are_counted(rows) and every at, row in earlier {
    rows[at]
      == Row { ..row, strokes: if row.strokes == 0 { rows[at].strokes } else { row.strokes } }
  }
}

spec fn Reader.is_valid(self) -> Bool {
  @has_ranks()
    and @unnamed.size <= max_nodes
    and are_uncounted(@rows)
    and every each in @open { each.row < @rows.size }
}

spec fn are_uncounted(rows: [Row]) -> Bool {
  every row in rows {
    max(row.first, row.second) < rows.size and (row.kind == :whole or row.strokes == 0)
  }
}

// Rule 10: of the first few circled numbers, each that had no line has lost its name and has its
// strokes. Every other row is as it was.
spec fn have_circled(rows: [Row], before: [Row], count: Int) -> Bool {
  rows.size == before.size and every at, row in before {
    number = Int(row.rank) - nodes.rank_of('①') + 1
    rows[at]
      == if row.kind == :unlisted and 1 <= number <= min(count, 20) {
        Row { rank: unnamed_rank, strokes: u8(number), kind: :whole, is_vague: true }
      } else {
        row
      }
  }
}

// Each character's row is found by its rank, and each other row is in the list of the unnamed.
spec fn Reader.has_ranks(self) -> Bool {
  @has_pages()
    and @unnamed.size <= max_nodes + circled.most_strokes
    and @rows.size == @unnamed.size + @by_rank.count(known => known != 0)
    and (every rank in 0..unnamed_rank {
      @row_at(rank) == 0 or @rows.get(@row_at(rank) - 1)?.rank == u32(rank)
    })
    and (every at, row in @rows {
      if row.rank == unnamed_rank {
        @unnamed.has(u32(at))
      } else {
        row.rank < unnamed_rank and @row_at(row.rank) == at + 1
      }
    })
    and @unnamed.all_distinct(at => at)
    and every at in @unnamed { @rows.get(at)?.rank == u32(unnamed_rank) }
}

spec fn Reader.has_pages(self) -> Bool {
  @by_rank.size == page_size * (1 + @pages[..].count(page => page != 0))
    and (every low in 0..page_size { @by_rank[low] == 0 })
    and (every page in @pages { page % page_size == 0 and page + page_size <= @by_rank.size })
    and every j in 0..@pages.size {
      every i in 0..j { @pages[i] == 0 or @pages[i] != @pages[j] }
    }
}

spec fn Reader.row_at(self, rank: Int) -> Int { slot_in(@pages, @by_rank, rank) }

spec fn slot_in(pages: [u32], by_rank: [u32], rank: Int) -> Int {
  by_rank.get((pages.get(rank / page_size) else 0) + rank % page_size) else 0
}

proof fn Reader.is_small(self) {
  require @has_ranks()
  claim @by_rank.size <= unnamed_rank + page_size, @rows.size < max_rows
}

spec fn has_each_once(order: [u32], count: Int) -> Bool {
  count < max_rows
    and order.all_distinct(at => at)
    and (every at in order { at < count })
    and every at in 0..count { order.has(u32(at)) }
}

// Whether a list has each row once, of those before some rank.
spec fn are_ranked(rows: [Row], order: [u32], end: Int) -> Bool {
  rows.size < max_rows
    and order.all_distinct(at => at)
    and (every at in order { at < rows.size and rows[at].rank < end })
    and every at, row in rows { row.rank >= end or order.has(u32(at)) }
}

spec fn fewer(strokes: [u8], count: Int) -> Int {
  opaque

  claim 0 <= result <= strokes.size

  strokes.count(each => each < count)
}

proof fn one_more_count(strokes: [u8], count: Int) {
  claim fewer(strokes, count + 1) == fewer(strokes, count) + strokes.count(each => each == count),
    fewer(strokes, 0) == 0
}

// Where the counting sort puts an item.
spec fn place_of(strokes: [u8], at: Int) -> Int {
  opaque

  count = strokes.get(at) else return 0
  fewer(strokes, count) + strokes[..at].count(each => each == count)
}

proof fn places_rise(strokes: [u8], at: Int) {
  require 0 <= at < strokes.size
  claim fewer(strokes, strokes[at]) <= place_of(strokes, at) < fewer(strokes, strokes[at] + 1)

  one_more_count(strokes, strokes[at])
}

proof fn places_are_apart(strokes: [u8], a: Int, b: Int) {
  require 0 <= a < b < strokes.size
  claim if strokes[a] <= strokes[b] {
    place_of(strokes, a) < place_of(strokes, b)
  } else {
    place_of(strokes, a) > place_of(strokes, b)
  }

  places_rise(strokes, a)
  if strokes[a] == strokes[b] {
    prove strokes[..a].count(each => each == strokes[a])
      < strokes[..a + 1].count(each => each == strokes[a])
      <= strokes[..b].count(each => each == strokes[a])
  }
}

proof fn placed_is_sorted(rows: [Row], ranked: [u32], strokes: [u8], order: [u32]) {
  require has_each_once(ranked, rows.size), strokes.size == ranked.size, order.size == ranked.size
  require every i, at in ranked {
    strokes[i] == rows[at].strokes and order.get(place_of(strokes, i)) == at
  }

  claim has_each_once(order, rows.size), is_by_strokes(rows, order)

  prove every b in 0..strokes.size {
    every a in 0..b {
      if strokes[a] <= strokes[b] {
        place_of(strokes, a) < place_of(strokes, b)
      } else {
        place_of(strokes, a) > place_of(strokes, b)
      }
    }
  } by {
    places_are_apart(strokes, a, b)
  }

  pigeonhole_in_range(range_list(0, strokes.size), i => place_of(strokes, i), 0, strokes.size)
  prove every place in 0..order.size {
    any i in 0..strokes.size { place_of(strokes, i) == place and order[place] == ranked[i] }
  }
}

spec fn have_parts(rows: [Row]) -> Bool {
  every at in 0..rows.size { rows[at].first < rows.size and rows[at].second < rows.size }
}

// The strokes of the row at an index of the order, or more than any has if that's its end.
spec fn strokes_at(rows: [Row], order: [u32], index: Int) -> Int {
  at = order.get(index) else return max_strokes + 1
  rows.get(at)?.strokes else 0
}

// Whether the rows with fewer than some strokes have been shared, and the rest are as they were.
spec fn is_shared_below(rows: [Row], before: [Row], same: [u32], strokes: Int) -> Bool {
  rows.size == before.size and same.size == rows.size and every at, row in before {
    same[at] < rows.size
      and max(row.first, row.second) < rows.size
      and before[same[at]].strokes == row.strokes
      and same[same[at]] == same[at]
      and if row.strokes < strokes {
        max(rows[at].first, rows[at].second) < rows.size
          and rows[at] == Row { ..row, first: rows[at].first, second: rows[at].second }
          and (row.kind != :split
            or (rows[at].first == same[row.first] and rows[at].second == same[row.second]))
      } else {
        rows[at] == row and same[at] == at
      }
  }
}

// Where a search of the hash table stops, if it goes on for some number of slots.
spec fn probe(splits: [u64], split: u64, at: Int, left: Int) -> Int {
  decreases left

  if left <= 0 or not 0 <= at < splits.size or splits[at] == 0 or splits[at] == split { return at }
  probe(splits, split, if at + 1 == splits.size { 0 } else { at + 1 }, left - 1)
}

spec fn slot_for(splits: [u64], split: u64) -> Int {
  opaque

  if splits.size > 1 << 48 {
    0
  } else {
    probe(splits, split, home_of(split, splits.size), splits.size)
  }
}

spec fn slot_of(rows: [Row], splits: [u64], at: Int) -> Int {
  if 0 <= at < rows.size { slot_for(splits, split_of(rows[at])) } else { -1 }
}

// Whether a slot has a row of the level whose split leads to it.
spec fn is_claimed(rows: [Row], level: [u32], splits: [u64], first_rows: [u32], slot: Int) -> Bool {
  first_rows.get(slot) is some(first) and level.has(first) and slot_of(rows, splits, first) == slot
}
