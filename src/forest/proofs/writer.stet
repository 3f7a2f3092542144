// Why the writer stays within its lists and its columns.

part of writer

// What the writer needs of its rows: a part's own parts are before it, and a tip is a split.
spec fn are_sorted_out(all: [Row], part_rows: [u32], tip_rows: [u32]) -> Bool {
  all.size < rows.max_rows
    and part_rows.size <= max_parts
    and part_rows.size + tip_rows.size <= max_nodes
    and part_rows.all_distinct(at => at)
    and (every row in all { row.strokes > 0 and row.rank <= forest.unnamed_rank })
    and (every index, at in part_rows {
      at < all.size and (all[at].kind == :whole or is_split_among(all, part_rows[..index], at))
    })
    and every at in tip_rows { is_split_among(all, part_rows, at) }
}

spec fn is_split_among(all: [Row], part_rows: [u32], at: u32) -> Bool {
  all.get(at) is some(row)
    and row.kind == :split
    and part_rows.has(row.first)
    and part_rows.has(row.second)
    and max(row.first, row.second) < all.size
    and all[row.second].strokes < row.strokes
}

// Whether a row's parts may have changed places, and nothing else has.
spec fn is_turned(row: Row, before: Row) -> Bool {
  row == before or row == Row { ..before, first: before.second, second: before.first }
}

// Whether the unsplit pieces are used, and so are the parts of the first rows of the order.
spec fn are_used(table: Table, uses: [u32], end: Int) -> Bool {
  uses.size == table.rows.size and every index, at in table.order {
    index >= end
      or table.rows.get(at) is some(row)
        and if row.kind == :split {
          (uses.get(row.first) else 0) > 0 and (uses.get(row.second) else 0) > 0
        } else {
          uses[at] > 0
        }
  }
}

proof fn uses_sort_out(table: Table, uses: [u32], all: [Row], part_rows: [u32], tip_rows: [u32]) {
  require table.is_sound(), are_used(table, uses, table.order.size)
  require all.size == table.rows.size, every at, row in all { is_turned(row, table.rows[at]) }
  require part_rows == table.order.filter(at => uses[at] > 0)
  require tip_rows == table.order.filter(at => uses[at] == 0)
  require table.order.size <= max_nodes, part_rows.size <= max_parts
  claim are_sorted_out(all, part_rows, tip_rows)

  // Without this step, the prover reaches its limit in a program that imports the package.
  each_is_used_or_not(table.order, uses)
  prove rows.is_by_strokes(table.rows, part_rows)
  prove every at in table.order { all[at].kind == :whole or is_split_among(all, part_rows, at) }
}

proof fn each_is_used_or_not(order: [u32], uses: [u32]) {
  require every at in order { at < uses.size }
  claim order.filter(at => uses[at] > 0).size + order.filter(at => uses[at] == 0).size == order.size
}

// The radical of each part, or -1 if it's unsplit.
spec fn radicals_of(all: [Row], part_rows: [u32]) -> List<Int> {
  part_rows.map(at => if all.get(at) is some(row) and row.kind == :split { row.first } else { -1 })
}

// Whether an index is that of the first part with some radical, from some index on.
spec fn is_next(radicals: [Int], radical: Int, from: Int, index: u16) -> Bool {
  (index == no_part or (from <= index and radicals.get(index) == radical))
    and every each in max(from, 0)..min(index, radicals.size) { radicals[each] != radical }
}

spec fn are_chained(radicals: [Int], next: [u16], from: Int) -> Bool {
  next.size == radicals.size and every index, radical in radicals {
    index < from or radical < 0 or is_next(radicals, radical, index + 1, next[index])
  }
}

// Whether some parts have been listed once each, and nothing but their radicals has been counted.
spec fn are_listed(parts: [Part], listed: [u32], part_rows: [u32]) -> Bool {
  parts.size == listed.size
    and listed.all_distinct(at => at)
    and (every at in listed { part_rows.has(at) })
    and every node, each in parts {
      each == Part { row: listed[node], part_count: each.part_count }
        and each.part_count <= parts.size
    }
}

// Whether the listed parts are the unsplit ones, those whose radical is before some node, and those
// before some index whose radical is that node.
spec fn is_grown(listed: [u32], part_rows: [u32], radicals: [Int], node: Int, end: Int) -> Bool {
  0 <= node <= listed.size and radicals.size == part_rows.size and every index, at in part_rows {
    listed.has(at)
      == (radicals[index] < 0
        or (any each in listed[..node] { each == radicals[index] })
        or (index < end and node < listed.size and listed[node] == radicals[index]))
  }
}

// The numbering can't run out of parts before it has them all.
proof fn all_are_reached(all: [Row], part_rows: [u32], listed: [u32], end: Int) {
  require are_sorted_out(all, part_rows, []), 0 <= end <= part_rows.size
  require is_grown(listed, part_rows, radicals_of(all, part_rows), listed.size, 0)
  claim every index in 0..end { listed.has(part_rows[index]) }
  decreases end

  if end > 0 { all_are_reached(all, part_rows, listed, end - 1) }
}

proof fn is_no_longer(few: [u32], many: [u32]) {
  require few.all_distinct(at => at), every at in few { many.has(at) }
  claim few.size <= many.size

  pigeonhole_in_range(few, at => many.find(at) else 0, 0, many.size)
}

// Whether the parts and their nodes match one to one.
spec fn Plan.is_numbered(self, all: [Row], part_rows: [u32]) -> Bool {
  @parts.size == part_rows.size
    and @node_of.size == all.size
    and @has_rows(all)
    and (every at in part_rows { at < all.size and @parts.get(@node_of[at])?.row == at })
}

spec fn Plan.has_rows(self, all: [Row]) -> Bool {
  @whole_count <= @parts.size <= max_parts and every each in @parts { each.row < all.size }
}

spec fn Plan.is_uncounted(self) -> Bool {
  every each in @parts { each == Part { row: each.row, part_count: each.part_count } }
}

// For each of some rows, the index among the parts of its stem, or -1 for the ground.
spec fn stems_of(all: [Row], part_rows: [u32], some_rows: [u32]) -> List<Int> {
  some_rows.map(at => {
    if all.get(at) is some(row) and row.kind == :split {
      part_rows.find(row.second) else -1
    } else {
      -1
    }
  })
}

spec fn Plan.radicals_of(self, all: [Row], tip_rows: [u32]) -> List<Int> {
  tip_rows.map(at => Int(@node_of.get(all.get(at)?.first else 0) else 0))
}

spec fn count_of(list: [Int], value: Int) -> Int { list.count(each => each == value) }

// The length of a part's run, from the stem of each part and of each tip.
spec fn run_of(stems: [Int], tips: [Int], index: Int) -> Int {
  1 + count_of(tips, index) + runs_on(stems, tips, index, index + 1, index + 1)
}

// The length of the runs of the parts, from some index on, whose stems are from `low` to `high`.
spec fn runs_on(stems: [Int], tips: [Int], low: Int, high: Int, from: Int) -> Int {
  opaque

  claim result >= 0
  decreases stems.size - from

  if not 0 <= from < stems.size { return 0 }
  rest = runs_on(stems, tips, low, high, from + 1)
  if not low <= stems[from] < high { return rest }
  1 + count_of(tips, from) + runs_on(stems, tips, from, from + 1, from + 1) + rest
}

spec fn is_forest(stems: [Int], tips: [Int]) -> Bool {
  (every index, stem in stems { -1 <= stem < index })
    and every stem in tips { 0 <= stem < stems.size }
}

proof fn one_more_run(stems: [Int], tips: [Int], index: Int) {
  require 0 <= index < stems.size
  claim every stem in -1..stems.size {
    runs_on(stems, tips, stem, stem + 1, index)
      == runs_on(stems, tips, stem, stem + 1, index + 1)
        + if stems[index] == stem { run_of(stems, tips, index) } else { 0 }
  }
}

proof fn runs_add_up(stems: [Int], tips: [Int], middle: Int, from: Int) {
  require middle >= 0
  claim runs_on(stems, tips, -1, middle + 1, from)
    == runs_on(stems, tips, -1, middle, from) + runs_on(stems, tips, middle, middle + 1, from)

  decreases stems.size - from

  if 0 <= from < stems.size { runs_add_up(stems, tips, middle, from + 1) }
}

// Each part from some index on is in just one of the runs that start there and stand on something
// earlier. So are the tips on those parts.
proof fn runs_cover(stems: [Int], tips: [Int], from: Int) {
  require is_forest(stems, tips), 0 <= from <= stems.size
  claim runs_on(stems, tips, -1, from, from) == stems.size - from + tips.count(stem => stem >= from)

  decreases stems.size - from

  if from < stems.size {
    runs_cover(stems, tips, from + 1)
    runs_add_up(stems, tips, from, from + 1)
  }
}

proof fn runs_shrink(stems: [Int], tips: [Int], stem: Int, from: Int) {
  require is_forest(stems, tips), 0 <= stem < from <= stems.size
  claim 1 + count_of(tips, stem) + runs_on(stems, tips, stem, stem + 1, from)
    <= stems.size + tips.size

  decreases from

  if from == stem + 1 {
    runs_cover(stems, tips, stem)
  } else {
    runs_shrink(stems, tips, stem, from - 1)
  }
}

// Whether each part's counts take in its tips, and the runs on it from some index on.
spec fn Plan.has_runs(self, part_rows: [u32], stems: [Int], tips: [Int], from: Int) -> Bool {
  every index, at in part_rows {
    @parts.get(@node_of.get(at) else no_part) is some(each)
      and each.tips_on == count_of(tips, index)
      and each.run_links
        == 1 + count_of(tips, index) + runs_on(stems, tips, index, index + 1, max(from, index + 1))
      and each.run_parts == 1 + runs_on(stems, [], index, index + 1, max(from, index + 1))
  }
}

spec fn Plan.has_tips(self, radicals: [Int]) -> Bool {
  every node, each in @parts { each.tip_count == count_of(radicals, node) }
}

spec fn Plan.is_counted(self, all: [Row], part_rows: [u32], tip_rows: [u32]) -> Bool {
  stems = stems_of(all, part_rows, part_rows)
  @has_runs(part_rows, stems, stems_of(all, part_rows, tip_rows), 0)
    and @has_tips(@radicals_of(all, tip_rows))
}

// Whether there's room, after where the next goes, for the runs on a stem from some index on.
spec fn has_room(next: Next, stems: [Int], tips: [Int], stem: Int, from: Int) -> Bool {
  next.part_link + runs_on(stems, tips, stem, stem + 1, from) <= stems.size + tips.size
    and next.height + runs_on(stems, [], stem, stem + 1, from) <= stems.size
}
