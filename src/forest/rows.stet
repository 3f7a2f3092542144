// Reads an ordinary table quickly. It gives up on one that has a mistake or is too large for a
// forest, and leaves that to `source` and `nodes`, which take any table and say what's wrong.

import ../layout { Layout }
import ../nodes
import ./forest { group_rank, max_nodes, max_strokes }

// A character or a group. Its parts are positions in the list of rows.
pub data Row {
  rank: u32,
  first: u32 = 0,
  second: u32 = 0,
  strokes: u8 = 0,  // 0 until they're counted
  layout: Layout = :across,
  kind: Kind = :unlisted,
}

pub type Kind = unlisted | whole | split

// `order` has the rows that are distinct pieces, in the order of results. Only those are parts.
pub data Table { rows: List<Row>, order: List<u32> }

pub fn read(text: Str) -> Table? {
  var reader = Reader {}
  reader.rows.reserve(min(text.size / 12, max_nodes))

  // Like `source.parse`, this drops up to two byte order marks.
  if not reader.read_lines(text.trim_prefix("\u{feff}").trim_prefix("\u{feff}")) { return none }
  for at in 0..reader.rows.size {
    if strokes_of(edit reader.rows, u32(at), max_strokes) == 0 { return none }
  }

  order = reader.sorted()
  var table = Table { rows: take reader.rows, order }
  if not reader.groups.is_empty() { table.share_groups() }
  table
}

const page_size = 1024

type Reader {
  rows: List<Row> = [],
  groups: List<u32> = [],

  // For each rank, its row plus 1. Only the pages that are used take room, after an empty one.
  pages: [u32; group_rank / page_size] = [0; group_rank / page_size],
  by_rank: List<u32> = List.filled(page_size, 0),

  open: List<Open> = [],
}

// A split that's still being read.
type Open { row: u32, has_first: Bool = false, has_three: Bool }

// Returns a character's row, which is added when it's first mentioned.
inline fn Reader.row_of(edit self, character: Char) -> u32 {
  rank = nodes.rank_of(character)
  if @pages[rank / page_size] == 0 {
    @pages[rank / page_size] = u32(@by_rank.size)
    @by_rank.grow_by(page_size, 0)
  }

  edit known = @by_rank[@pages[rank / page_size] + rank % page_size]
  if known == 0 {
    @rows.push(Row { rank: u32(rank) })
    known = u32(@rows.size)
  }

  known - 1
}

inline fn Reader.add_group(edit self, layout: Layout) -> u32? {
  if @rows.size >= max_nodes { return none }
  @groups.push(u32(@rows.size))
  @rows.push(Row { rank: group_rank, layout, kind: :split })
  u32(@rows.size - 1)
}

// Returns false if it gives up.
fn Reader.read_lines(edit self, text: [u8]) -> Bool {
  var at: Size = 0
  while at < text.size {
    at = skip_blanks(text, at)
    if at < text.size and text[at] != '\n' and text[at] != '#' {
      at = skip_blanks(text, @read_entry(text, at) else return false)
    }

    if text.get(at) == '#' { at += text[at..].find_or_end('\n') }
    if at < text.size and text[at] != '\n' { return false }
    at += 1
  }

  true
}

// Reads a character and its description, and returns where they end.
inline fn Reader.read_entry(edit self, text: [u8], start: Size) -> Size? {
  (name, name_size) = try symbol_at(text, start)
  at = skip_blanks(text, start + name_size)
  row = @row_of(name)
  if at == start + name_size or layout.is_mark(name) or @rows[row].kind != :unlisted { return none }

  (symbol, size) = try symbol_at(text, at)
  if layout.is_mark(symbol) {
    (kind, count) = try layout_of(symbol)
    @rows[row].layout = kind
    @rows[row].kind = :split
    return @read_parts(text, at + size, Open { row, has_three: count == 3 })
  }

  end = text.skip(at, digits)
  @rows[row].strokes = try u8.of(try text[at..end].to_int())
  @rows[row].kind = :whole
  end
}

// Reads what follows a split's mark, and returns where it ends.
inline fn Reader.read_parts(edit self, text: [u8], start: Size, outermost: Open) -> Size? {
  var at = start, split = outermost
  loop {
    decreases text.size - at

    (symbol, size) = try symbol_at(text, at)
    at += size

    var nested: Open? = none
    if layout.is_mark(symbol) {
      (kind, count) = try layout_of(symbol)
      nested = Open { row: try @add_group(kind), has_three: count == 3 }
    }

    inner = nested?.row else @row_of(symbol)
    if split.has_first {
      @rows[split.row].second = inner
      split = (copy nested) else @open.pop() else return at
      continue
    }

    @rows[split.row].first = inner
    split.has_first = true

    // Three parts in a row are stored as the first, beside a group of the other two.
    if split.has_three {
      rest = try @add_group(@rows[split.row].layout)
      @rows[split.row].second = rest
      split = Open { row: rest, has_three: false }
    }

    if nested is some(next) { @open.push(replace(edit split, next)) }
  }
}

const digits = ascii_set("0123456789")
const layouts = List.filled_by(16, at => layout.of_mark(Char(u32(Int('⿰') + at))))

inline fn layout_of(mark: Char) -> (Layout, Int)? { try layouts.get(Int(mark) - Int('⿰')) }

// Returns a character and its size, unless a word ends here.
inline fn symbol_at(text: [u8], at: Size) -> (Char, Size)? {
  (symbol, size) = try text.decode_char(at)
  if symbol is ' ' | '\t' | '\n' | '\r' | '\u{c}' | '\u{3000}' | '#' { return none }
  (symbol, size)
}

inline fn skip_blanks(text: [u8], start: Size) -> Size {
  var at = start
  while at < text.size {
    if text[at] is ' ' | '\t' | '\r' | 0x0c {
      at += 1
    } else if text.le16(at) == 0x80e3 and text.get(at + 2) == 0x80 {  // a wide space
      at += 3
    } else {
      break
    }
  }

  at
}

// Counts a row's strokes, if that hasn't been done. Returns 0 if it has too many or has an unlisted
// part, or if its parts go deeper than `depth`, as those in a loop do.
// allow(may-not-terminate): `depth` falls with each level
inline fn strokes_of(edit rows: [Row], at: u32, depth: u8) -> u8 {
  if rows[at].strokes == 0 { count_strokes(edit rows, at, depth) }
  rows[at].strokes
}

fn count_strokes(edit rows: [Row], at: u32, depth: u8) {
  row = copy rows[at]
  if depth == 0 or row.kind != :split { return }
  first = strokes_of(edit rows, row.first, depth - 1)
  if first == 0 { return }
  second = strokes_of(edit rows, row.second, depth - 1)
  if second == 0 { return }
  rows[at].strokes = first.checked_add(second) else return
}

// Returns the rows in order of strokes, and then of rank, with groups after characters.
fn Reader.sorted(self) -> List<u32> {
  strokes = @rows.map(row => row.strokes)
  var next = [0; max_strokes + 2]
  for count in strokes { next[Int(count) + 1] += 1 }
  for count in 1..next.size { next[count] += next[count - 1] }

  var order = List.filled(@rows.size, u32(0))
  for page in @pages {
    if page == 0 { continue }
    for known in @by_rank[page..page + page_size] {
      if known == 0 { continue }
      order[next[strokes[known - 1]]] = known - 1
      next[strokes[known - 1]] += 1
    }
  }

  for group in @groups {
    order[next[strokes[group]]] = group
    next[strokes[group]] += 1
  }

  order
}

// Replaces each group by the first character that has its split, or else by the first such group.
// Rows with the same split have the same strokes, so this takes one count of strokes at a time.
fn Table.share_groups(edit self) {
  var same = List.filled_by(@rows.size, at => u32(at))
  var slots = List<Slot>(), start: Size = 0
  while start < @order.size {
    rest = @order[start..]
    level = rest[..rest.partition_point(at => @rows[at].strokes == @rows[rest[0]].strokes)]
    groups = level[level.partition_point(at => @rows[at].rank != group_rank)..]
    start += level.size
    for at in level {
      edit row = @rows[at]
      (row.first, row.second) = (same[row.first], same[row.second])
    }

    // Only the groups' splits are stored. The table is sparse, since most lookups find nothing.
    slots.clear()
    slots.grow_to(16 << groups.size.bit_width(), Slot {})
    for at in groups {
      split = split_of(@rows[at])
      slots[find_slot(slots, split)].split = split
    }

    for at in reverse level { slots[find_slot(slots, split_of(@rows[at]))].first_row = at }
    for at in groups {
      same[at] = slots[find_slot(slots, split_of(@rows[at]))].first_row
    }
  }

  @order.retain(at => same[at] == at)
}

type Slot { split: u64 = 0, first_row: u32 = 0 }

// Returns a row's split as one number, or 0 if it has none. No table has 2^24 rows.
inline fn split_of(row: Row) -> u64 {
  if row.kind != :split { return 0 }
  (u64(Int(row.layout) + 1) << 48) | (u64(row.first) << 24) | u64(row.second)
}

// Returns the slot that has a split, or else an empty one.
inline fn find_slot(slots: [Slot], split: u64) -> Size {
  var at = Int((split *% 0x9e37_79b9_7f4a_7c15) >> 40) & (slots.size - 1)
  while (slots[at].split != 0) & (slots[at].split != split) { at = (at + 1) & (slots.size - 1) }
  at
}
