// Reads a table quickly. It gives up on one that has a mistake or is too large for version 2, and
// leaves that to `source` and `nodes`, which take any table and say what's wrong.

part proofs/rows

import ../circled
import ../layout { Layout }
import ../nodes
import ./forest { unnamed_rank, max_nodes, max_strokes }

// A character, a group or a circled number. Its parts are positions in the list of rows.
pub data Row {
  rank: u32,
  first: u32 = 0,
  second: u32 = 0,
  strokes: u8 = 0,  // 0 until they're counted
  layout: Layout = :across,
  kind: Kind = :unlisted,
  is_vague: Bool = false,  // as circled.stet explains
}

pub type Kind = unlisted | whole | split

inline fn Row.is_group(self) -> Bool { @rank == unnamed_rank and @kind == :split }

// `order` has the rows that are distinct pieces, in the order of results. Only those are parts.
pub data Table { rows: List<Row>, order: List<u32> }

pub fn read(text: Str) -> Table? {
  claim never panics except ["deep recursion"]
  claim terminates
  claim if result is some(table) { table.is_sound() }

  var reader = Reader {}
  reader.rows.reserve(min(text.size / 12, max_nodes))

  // The readers have to agree, and `source.parse` drops up to two byte order marks: one in
  // `plain_text`, and another in `Str.lines`.
  if not reader.read_lines(text.trim_prefix("\u{feff}").trim_prefix("\u{feff}")) { return none }
  if reader.take_circled() { reader.mark_vague_groups() }
  for at in 0..reader.rows.size {
    if strokes_of(edit reader.rows, u32(at), max_strokes) == 0 { return none }
  }

  order = sort_by_strokes(reader.rows, reader.by_ranks())
  var table = Table { rows: take reader.rows, order }
  if not reader.unnamed.is_empty() { table.share_groups() }
  table
}

const page_size = 1024

type Reader {
  rows: List<Row> = [],
  unnamed: List<u32> = [],  // the rows of circled numbers, and then those of groups

  // For each rank, its row plus 1. Only the pages that are used take room, after an empty one.
  pages: [u32; unnamed_rank / page_size] = [0; unnamed_rank / page_size],
  by_rank: List<u32> = List.filled(page_size, 0),

  open: List<Open> = [],
}

// A split that's still being read.
type Open { row: u32, has_first: Bool = false, has_three: Bool }

// Returns a character's row, which is added when it's first mentioned.
inline fn Reader.row_of(edit self, character: Char) -> u32 {
  proved require @is_valid()
  claim never panics
  claim @is_valid(), result < @rows.size, (old @rows).is_prefix_of(@rows), @open == old @open

  rank = nodes.rank_of(character)
  if @pages[rank / page_size] == 0 { @add_page(rank / page_size) }
  proof @is_small()
  slot = @pages[rank / page_size] + rank % page_size
  if @by_rank[slot] == 0 {
    @rows.push(Row { rank: u32(rank) })
    @by_rank[slot] = u32(@rows.size)
  }

  @by_rank[slot] - 1
}

inline fn Reader.add_page(edit self, page: Size) {
  proved require @is_valid(), page < @pages.size, @pages[page] == 0
  claim never panics
  claim @is_valid(), @pages[page] != 0, @rows == old @rows, @open == old @open

  @pages[page] = u32(@by_rank.size)
  @by_rank.grow_by(page_size, 0)
}

inline fn Reader.add_group(edit self, layout: Layout) -> u32? {
  proved require @is_valid()
  claim never panics
  claim @is_valid(),
    (result else 0) <= @rows.size - 1 or result is none,
    (old @rows).is_prefix_of(@rows),
    @open == old @open

  if @rows.size >= max_nodes { return none }
  @unnamed.push(u32(@rows.size))
  @rows.push(Row { rank: unnamed_rank, layout, kind: :split })
  u32(@rows.size - 1)
}

// Returns false if it gives up.
fn Reader.read_lines(edit self, text: [u8]) -> Bool {
  proved require @is_valid()
  claim never panics
  claim terminates
  claim if result { @is_valid() }

  var at: Size = 0
  while at < text.size {
    decreases text.size - at

    at = skip_blanks(text, at)
    if symbol_at(text, at) is not none {
      at = skip_blanks(text, @read_entry(text, at) else return false)
    }

    if text.get(at) == '#' { at = skip_comment(text, at) }
    if at >= text.size { break }
    at += ending_at(text, at) else return false
  }

  true
}

// Reads a character and its description, and returns where they end.
inline fn Reader.read_entry(edit self, text: [u8], start: Size) -> Size? {
  proved require @is_valid(), start <= text.size
  claim never panics
  claim terminates
  claim if result is some(end) { @is_valid() and start <= end <= text.size }

  (name, name_size) = try symbol_at(text, start)
  at = skip_blanks(text, start + name_size)
  row = @row_of(name)
  if at == start + name_size or layout.is_mark(name) or @rows[row].kind != :unlisted { return none }

  (symbol, size) = try symbol_at(text, at)
  if layout.is_mark(symbol) {
    (kind, count) = try layout_of(symbol)
    @rows[row].layout = kind
    @rows[row].kind = :split
    return @read_parts(text, at + size, Open { row, has_three: count == 3 })
  }

  end = text.skip(at, digits)
  @rows[row].strokes = try u8.of(try text[at..end].to_int())
  @rows[row].kind = :whole
  end
}

// Reads what follows a split's mark, and returns where it ends.
inline fn Reader.read_parts(edit self, text: [u8], start: Size, outermost: Open) -> Size? {
  proved require @is_valid(), outermost.row < @rows.size, start <= text.size
  claim never panics
  claim terminates
  claim if result is some(end) { @is_valid() and start <= end <= text.size }

  var at = start, split = outermost
  loop {
    invariant @is_valid() and split.row < @rows.size and start <= at <= text.size
    decreases text.size - at

    (symbol, size) = try symbol_at(text, at)
    at += size

    var nested: Open? = none
    if layout.is_mark(symbol) {
      (kind, count) = try layout_of(symbol)
      nested = Open { row: try @add_group(kind), has_three: count == 3 }
    }

    inner = nested?.row else @row_of(symbol)
    if split.has_first {
      @set_second(split.row, inner)
      split = (copy nested) else @open.pop() else return at
      continue
    }

    @set_first(split.row, inner)
    split.has_first = true

    // Three parts in a row are stored as the first, beside a group of the other two.
    if split.has_three {
      rest = try @add_group(@rows[split.row].layout)
      @set_second(split.row, rest)
      split = Open { row: rest, has_three: false }
    }

    if nested is some(next) { @open.push(replace(edit split, next)) }
  }
}

inline fn Reader.set_first(edit self, row: u32, inner: u32) {
  proved require @is_valid(), inner < @rows.size
  claim @is_valid(), @rows.size == (old @rows).size, @open == old @open

  @rows[row].first = inner
}

inline fn Reader.set_second(edit self, row: u32, inner: u32) {
  proved require @is_valid(), inner < @rows.size
  claim @is_valid(), @rows.size == (old @rows).size, @open == old @open

  @rows[row].second = inner
}

// Makes an unsplit row with no name of each circled number that was used, and has had no line.
// Returns whether there were any.
fn Reader.take_circled(edit self) -> Bool {
  proved require @is_valid()
  claim never panics
  claim @has_ranks(), are_uncounted(@rows)
  claim have_circled(@rows, old @rows, 20)

  group_count = @unnamed.size
  for strokes in 1..circled.most_strokes + 1 {
    invariant @has_ranks() and are_uncounted(@rows) and have_circled(@rows, old @rows, strokes - 1)
    invariant @unnamed.size < max_nodes + strokes

    rank = nodes.rank_of(circled.with_strokes(strokes))
    slot = @pages[rank / page_size] + rank % page_size
    row = @by_rank[slot].checked_sub(1) else continue
    if @rows[row].kind != :unlisted { continue }

    @rows[row] = Row { rank: unnamed_rank, strokes: u8(strokes), kind: :whole, is_vague: true }
    @by_rank[slot] = 0
    @unnamed.insert(0, row)
  }

  @unnamed.size > group_count
}

// A group was added before those inside it, so this goes from the last to the first.
fn Reader.mark_vague_groups(edit self) {
  proved require @has_ranks(), are_uncounted(@rows)
  claim never panics
  claim @has_ranks(), are_uncounted(@rows)
  claim every at, row in old @rows { @rows[at] == Row { ..row, is_vague: @rows[at].is_vague } }

  for at in reverse @unnamed {
    row = copy @rows[at]
    if row.is_group() {
      @rows[at].is_vague = @rows[row.first].is_vague or @rows[row.second].is_vague
    }
  }
}

const digits = ascii_set("0123456789")
const layouts = List.filled_by(16, at => layout.of_mark(Char(u32(Int('⿰') + at))))

inline fn layout_of(mark: Char) -> (Layout, Int)? { try layouts.get(Int(mark) - Int('⿰')) }

// Returns a character and its size, unless a word ends here.
inline fn symbol_at(text: [u8], at: Size) -> (Char, Size)? {
  claim if result is some((_, size)) { 0 < size <= text.size - at }

  (symbol, size) = try text.decode_char(at)
  if symbol is ' ' | '\t' | '\u{c}' | '\u{3000}' | '#' or is_ending(symbol) { return none }
  (symbol, size)
}

// This reader doesn't count lines, so it can take CR LF as two endings.
inline fn is_ending(symbol: Char) -> Bool {
  symbol is '\n' | '\r' | '\u{85}' | '\u{2028}' | '\u{2029}'
}

// Returns the size of a line's ending, if there's one here.
inline fn ending_at(text: [u8], at: Size) -> Size? {
  claim if result is some(size) { 0 < size <= text.size - at }

  (symbol, size) = try text.decode_char(at)
  if is_ending(symbol) { size } else { none }
}

fn skip_comment(text: [u8], start: Size) -> Size {
  claim start <= result <= max(start, text.size)

  var at = start
  while at < text.size and ending_at(text, at) is none { at += 1 }
  at
}

inline fn skip_blanks(text: [u8], start: Size) -> Size {
  claim start <= result <= max(start, text.size)

  var at = start
  while at < text.size {
    if text[at] is ' ' | '\t' | 0x0c {
      at += 1
    } else if text.le16(at) == 0x80e3 and text.get(at + 2) == 0x80 {  // a wide space
      at += 3
    } else {
      break
    }
  }

  at
}

// Counts a row's strokes, if that hasn't been done. Returns 0 if it has too many or has an unlisted
// part, or if its parts go deeper than `depth`, as those in a loop do.
inline fn strokes_of(edit rows: [Row], at: u32, depth: u8) -> u8 {
  proved require at < rows.size, are_counted(rows)
  claim never panics except ["deep recursion"]
  claim terminates
  claim has_more_counts(rows, old rows), result == rows[at].strokes
  decreases 2 * Int(depth) + 1

  if rows[at].strokes == 0 { count_strokes(edit rows, at, depth) }
  rows[at].strokes
}

fn count_strokes(edit rows: [Row], at: u32, depth: u8) {
  proved require at < rows.size, are_counted(rows)
  claim never panics except ["deep recursion"]
  claim terminates
  claim has_more_counts(rows, old rows)
  decreases 2 * Int(depth)

  row = copy rows[at]
  if depth == 0 or row.kind != :split { return }
  first = strokes_of(edit rows, row.first, depth - 1)
  if first == 0 { return }
  second = strokes_of(edit rows, row.second, depth - 1)
  if second == 0 { return }
  rows[at].strokes = first.checked_add(second) else return
}

// Returns the rows in order of rank, with the unnamed after characters.
fn Reader.by_ranks(self) -> List<u32> {
  proved require @has_ranks()
  claim never panics
  claim has_each_once(result, @rows.size)

  var order = List<u32>()
  order.reserve_exact(@rows.size)
  for number, page in @pages {
    if page == 0 { continue }

    for low, known in @by_rank[page..page + page_size] {
      invariant are_ranked(@rows, order, number * page_size + low)

      prove @row_at(number * page_size + low) == known
      if known != 0 { order.push(known - 1) }
    }
  }

  order.extend(@unnamed)
  order
}

// A counting sort, which keeps the order of the rows that have as many strokes as each other.
fn sort_by_strokes(rows: [Row], ranked: [u32]) -> List<u32> {
  proved require has_each_once(ranked, rows.size)
  claim never panics
  claim has_each_once(result, rows.size), is_by_strokes(rows, result)

  by_row = rows.map(row => row.strokes)
  strokes = ranked.map(at => by_row[at])
  var next = starts_of(strokes)
  var order = List.filled(ranked.size, u32(0))
  for index, at in ranked {
    invariant every count in 0..max_strokes + 1 {
      next[count] == fewer(strokes, count) + strokes[..index].count(each => each == count)
    }

    // No row is overwritten, since each has a place of its own.
    invariant every i in 0..index { order.get(place_of(strokes, i)) == ranked[i] }

    proof places_rise(strokes, index)
    prove every i in 0..index { place_of(strokes, i) != place_of(strokes, index) } by {
      places_are_apart(strokes, i, index)
    }

    order[next[strokes[index]]] = at
    next[strokes[index]] += 1
  }

  proof placed_is_sorted(rows, ranked, strokes, order)
  order
}

// Returns how many have fewer strokes than each count.
inline fn starts_of(strokes: [u8]) -> [Int; max_strokes + 2] {
  claim never panics
  claim every count in 0..max_strokes + 1 { result[count] == fewer(strokes, count) }

  var starts = [0; max_strokes + 2]
  for count in strokes { starts[Int(count) + 1] += 1 }

  for count in 1..starts.size {
    invariant every each in 0..starts.size {
      starts[each]
        == if each < count {
          fewer(strokes, each)
        } else {
          strokes.count(other => other == each - 1)
        }
    }

    proof one_more_count(strokes, count - 1)
    starts[count] += starts[count - 1]
  }

  starts
}

// Replaces each group by the first character that has its split, or else by the first such group.
// Rows with the same split have the same strokes, so this takes one count of strokes at a time.
fn Table.share_groups(edit self) {
  proved require @is_sound(), has_each_once(@order, @rows.size)
  claim never panics
  claim terminates
  claim @is_sound()

  var same = List.filled_by(@rows.size, at => u32(at))
  var slots = Slots {}, start: Size = 0
  proof pigeonhole_in_range(@order, at => Int(at), 0, @rows.size)
  while start < @order.size {
    invariant start <= @order.size
      and is_shared_below(@rows, old @rows, same, strokes_at(@rows, @order, start))
    invariant every index in 0..start {
      @rows[@order[index]].strokes < strokes_at(@rows, @order, start)
    }

    invariant @order == old @order and have_parts(@rows)
    decreases @order.size - start

    rest = @order[start..]
    strokes = @rows[rest[0]].strokes
    level = rest[..rest.partition_point(at => @rows[at].strokes == strokes)]
    groups = level[level.partition_point(at => not @rows[at].is_group())..]
    start += level.size
    prove every at, row in @rows { (row.strokes == strokes) == level.has(u32(at)) } by {
      prove @order.has(u32(at))
    }

    prove every at, row in @rows {
      row.strokes <= strokes or row.strokes >= strokes_at(@rows, @order, start)
    } by {
      prove @order.has(u32(at))
    }

    use_shared(edit @rows, level, same)
    slots.share(@rows, level, groups, edit same)
  }

  prove every row in @rows { row.strokes < strokes_at(@rows, @order, start) }
  prove every at, row in @rows {
    row.kind != :split or (same[row.first] == row.first and same[row.second] == row.second)
  } by {
    prove (old @rows)[at].strokes > 0
  }

  @order.retain(at => same[at] == at)
  prove every at, first in same { first != at or @order.has(u32(at)) } by {
    prove (old @order).has(u32(at))
  }
}

// Has some rows use the shared copies of their parts.
inline fn use_shared(edit rows: [Row], level: [u32], same: [u32]) {
  proved require rows.size < max_rows
  proved require level.all_distinct(at => at), every at in level { at < rows.size }
  proved require same.size == rows.size, have_parts(rows)
  claim never panics
  claim every at, row in old rows {
    rows[at]
      == if level.has(u32(at)) {
        Row { ..row, first: same[row.first], second: same[row.second] }
      } else {
        row
      }
  }

  for at in level {
    edit row = rows[at]
    (row.first, row.second) = (same[row.first], same[row.second])
  }
}

// A hash table of splits, and the first row that has each.
type Slots { splits: List<u64> = [], first_rows: List<u32> = [] }

// Sets what each group is the same as, among the rows of one level.
inline fn Slots.share(edit self, rows: [Row], level: [u32], groups: [u32], edit same: [u32]) {
  proved require same.size == rows.size,
    rows.size < max_rows,
    groups.size < max_rows,
    every at in level { at < rows.size and same[at] == at },
    every at in groups { level.has(at) }
  claim never panics
  claim terminates
  claim every at, first in same {
    if groups.has(u32(at)) {
      level.has(first) and same[first] == first
    } else {
      first == (old same)[at]
    }
  }

  // Only the groups' splits are stored. The table is sparse, since most lookups find nothing.
  size = 16 << groups.size.bit_width()
  @splits.clear()
  @splits.grow_to(size, 0)
  @first_rows.grow_to(size, 0)
  for index, at in groups {
    invariant @splits.size == size and @splits.count(split => split != 0) <= index

    split = split_of(rows[at])
    @splits[find_slot(@splits, split)] = split
  }

  for index, at in reverse level {
    invariant every i in index..level.size {
      is_claimed(rows, level, @splits, @first_rows, slot_of(rows, @splits, level[i]))
    }

    @first_rows[find_slot(@splits, split_of(rows[at]))] = at
  }

  for index, at in groups {
    invariant every each, first in same {
      first
        == if groups[..index].has(u32(each)) {
          @first_rows.get(slot_of(rows, @splits, each)) else 0
        } else {
          (old same)[each]
        }
    }

    same[at] = @first_rows[find_slot(@splits, split_of(rows[at]))]
  }
}

// Returns a row's split as one number, or 0 if it has none. No table has 2^24 rows. A vague group's
// number is unlike any character's.
inline fn split_of(row: Row) -> u64 {
  if row.kind != :split { return 0 }
  (u64(Int(row.is_vague)) << 56)
    | (u64(Int(row.layout) + 1) << 48)
    | (u64(row.first) << 24)
    | u64(row.second)
}

// Returns the slot that has a split, or else an empty one.
inline fn find_slot(splits: [u64], split: u64) -> Size {
  proved require splits.count(each => each != 0) < splits.size
  claim never panics
  claim terminates
  claim result < splits.size, result == slot_for(splits, split)

  var at = home_of(split, splits.size)
  spec empty = splits.find_where(each => each == 0) else 0
  spec var left = splits.size
  while (splits[at] != 0) & (splits[at] != split) {
    // There's an empty slot, and the search gets to it before it has been all the way round.
    invariant left > if at <= empty { empty - at } else { empty + splits.size - at }
    decreases left

    at = if at + 1 == splits.size { 0 } else { at + 1 }
    spec left -= 1
  }

  at
}

inline fn home_of(split: u64, size: Size) -> Size {
  claim size == 0 or result < size

  Int((split *% 0x9e37_79b9_7f4a_7c15) >> 40) & max(size - 1, 0)
}
