// Writes a forest as the body of a file. loader.stet describes the format.

import leb128
import ../envelope
import ./forest { max_height, max_held, max_nodes, max_parts, no_part }
import ./rows { Row, Table }

// Returns a table's file, unless the table has a mistake or is too large for a forest.
pub fn pack(text: Str) -> List<u8>? {
  var file = envelope.begin(forest.version)
  if write(try rows.read(text), edit file) { envelope.seal(file) } else { none }
}

// Adds the body to `out`, or returns false if the table is too large for a forest.
pub fn write(take table: Table, edit out: List<u8>) -> Bool {
  if table.order.size > max_nodes { return false }
  uses = count_uses(table)
  var sides = List.filled(table.rows.size, u8(0))
  for at, edit row in table.rows {
    if row.kind == :split { sides[at] = put_radical_first(edit row, uses) }
  }

  part_rows = table.order.filter(at => uses[at] > 0)
  if part_rows.size > max_parts { return false }
  table.order.retain(at => uses[at] == 0)
  tip_rows = table.order

  var plan = Plan(table.rows, part_rows)
  plan.count(table.rows, part_rows, tip_rows)
  if not plan.fits(table.rows) { return false }
  plan.put_header(table.rows, tip_rows.size, edit out)

  start = out.size
  node_count = part_rows.size + tip_rows.size
  columns_size = 5 * node_count + node_count.ceil_div(4) + part_rows.size
  out.reserve_exact(columns_size + 4)
  out.grow_by(columns_size, 0)
  plan.put_columns(table.rows, sides, part_rows, tip_rows, edit out[start..])
  true
}

const whole_bonus = 1 << 30

// Counts the splits that each row is a part of. An unsplit piece gets more than any other could.
fn count_uses(table: Table) -> List<u32> {
  var uses = List.filled(table.rows.size, u32(0))
  for at in table.order {
    row = table.rows[at]
    if row.kind == :split {
      uses[row.first] += 1
      uses[row.second] += 1
    } else {
      uses[at] += whole_bonus
    }
  }

  uses
}

// Makes `first` a split's radical and `second` its stem, and returns the radical's side. Either
// choice gives the same answers, but a search is quickest if radicals are few and unsplit.
inline fn put_radical_first(edit row: Row, uses: [u32]) -> u8 {
  chosen = Int(uses[row.second] > uses[row.first])
  halves = [row.first, row.second]
  (row.first, row.second) = (halves[chosen], halves[1 - chosen])
  u8(Int([row.layout.first, row.layout.second][chosen]))
}

type Plan {
  parts: List<Part>,   // by their nodes
  node_of: List<u16>,  // by their rows
  whole_count: Size,
}

type Part {
  row: u32,
  height: u8 = 0,

  // The nodes that have it as their radical.
  part_count: u32 = 0,
  tip_count: u32 = 0,

  // The tips that have it as their stem, and all that's in its run.
  tips_on: u32 = 0,
  run_links: u32 = 1,
  run_parts: u32 = 1,
}

// Numbers the parts: the unsplit ones, and then those that have each part in turn as their radical.
fn Plan.new(all: [Row], part_rows: [u32]) -> Plan {
  // Until a part is numbered, its entry is the head of a chain of those that it's the radical of.
  var node_of = List.filled(all.size, no_part), next = List.filled(part_rows.size, no_part)
  for index, at in reverse part_rows {
    if all[at].kind == :split {
      next[index] = replace(edit node_of[all[at].first], u16(index))
    }
  }

  var parts = part_rows.filter(at => all[at].kind == :whole).map(row => Part { row })
  whole_count = parts.size
  parts.reserve_exact(part_rows.size - whole_count)
  for node in 0..part_rows.size {
    var index = replace(edit node_of[parts[node].row], u16(node))

    // allow(may-not-terminate): a chain only goes forward
    while index != no_part {
      parts.push(Part { row: part_rows[index] })
      parts[node].part_count += 1
      index = next[index]
    }
  }

  Plan { parts, node_of, whole_count }
}

fn Plan.count(edit self, all: [Row], part_rows: [u32], tip_rows: [u32]) {
  for at in tip_rows {
    @parts[@node_of[all[at].first]].tip_count += 1
    edit stem = @parts[@node_of[all[at].second]]
    stem.tips_on += 1
    stem.run_links += 1
  }

  for at in reverse part_rows {
    if all[at].kind != :split { continue }
    Part { run_links, run_parts, .. } = copy @parts[@node_of[at]]
    edit stem = @parts[@node_of[all[at].second]]
    stem.run_links += run_links
    stem.run_parts += run_parts
  }

  for at in part_rows {
    if all[at].kind != :split { continue }
    @parts[@node_of[at]].height = @parts[@node_of[all[at].second]].height + 1
  }
}

fn Part.is_radical(self) -> Bool { @part_count > 0 or @tip_count > 0 }

fn Plan.fits(self, all: [Row]) -> Bool {
  split = @parts[@whole_count..]
  held = split.sum(each => if each.is_radical() { Int(all[each.row].strokes) } else { 0 })
  held <= max_held and split.all(each => each.height <= max_height)
}

fn Plan.put_header(self, all: [Row], tip_count: Size, edit out: List<u8>) {
  radical_count = @whole_count + @parts[@whole_count..].count(each => each.is_radical())
  for count in [@whole_count, radical_count, @parts.size, @parts.size + tip_count] {
    leb128.put(edit out, u64(count))
  }

  for node, each in @parts {
    if node >= @whole_count and not each.is_radical() { continue }
    for number in [u32(node), all[each.row].strokes, each.part_count, each.tip_count] {
      leb128.put(edit out, number)
    }
  }
}

// Where the next of each thing goes, among those that have one part as their radical or stem.
type Next { tip: u32 = 0, tip_link: u32 = 0, part_link: u32 = 0, height: u32 = 0 }

fn Plan.put_columns(
  self,
  all: [Row],
  sides: [u8],
  part_rows: [u32],
  tip_rows: [u32],
  edit out: [u8],
) {
  node_count = part_rows.size + tip_rows.size
  heights = out.size - part_rows.size

  // The last entry is for the ground, which the unsplit pieces stand on.
  var next = List.filled(@parts.size + 1, Next {}), tip = u32(@parts.size)
  for node, each in @parts {
    next[node].tip = tip
    tip += each.tip_count
  }

  for at in part_rows {
    node = @node_of[at]
    each = @parts[node]
    stem: Int = if all[at].kind == :split { @node_of[all[at].second] } else { @parts.size }
    Next { part_link: link, height, .. } = copy next[stem]
    next[stem].part_link += each.run_links
    next[stem].height += each.run_parts
    next[node].tip_link = link + 1
    next[node].part_link = link + 1 + each.tips_on
    next[node].height = height + 1
    out[heights + height] = each.height
    put_node(edit out, node_count, node, link, all[at].rank * 8 + sides[at])
  }

  for at in tip_rows {
    (radical, stem) = (@node_of[all[at].first], @node_of[all[at].second])
    label = all[at].rank * 8 + sides[at]
    put_node(edit out, node_count, next[radical].tip, next[stem].tip_link, label)
    next[radical].tip += 1
    next[stem].tip_link += 1
  }
}

inline fn put_node(edit out: [u8], node_count: Size, node: Size, link: Size, label: u32) {
  out.store_le16(2 * node, u16.wrap(label))
  out[2 * node_count + node] = u8(label >> 16)
  out.store_le16(3 * node_count + 2 * link, u16(node / 4))
  out[5 * node_count + link / 4] |= u8((node % 4) << (2 * (link % 4)))
}
