// Writes a forest as the body of a file. loader.stet describes the format.

part proofs/writer

import leb128
import ../envelope
import ./forest { max_height, max_held, max_nodes, max_parts, no_part }
import ./rows { Row, Table }

// Returns a table's file, unless the table has a mistake or is too large for version 2.
pub fn pack(text: Str) -> List<u8>? {
  claim never panics except ["deep recursion"]
  claim terminates
  claim if rows.read(text) returns none { result is none }

  var file = envelope.begin(forest.version)
  if write(try rows.read(text), edit file) { envelope.seal(file) } else { none }
}

// Adds the body to `out`, or returns false if the table is too large for version 2.
pub fn write(take table: Table, edit out: List<u8>) -> Bool {
  proved require table.is_sound()
  claim never panics
  claim terminates

  if table.order.size > max_nodes { return false }
  spec given = table
  uses = count_uses(table)
  var sides = List.filled(table.rows.size, u8(0))
  for at, edit row in table.rows {
    invariant every each, before in given.rows {
      if each < at { is_turned(table.rows[each], before) } else { table.rows[each] == before }
    }

    invariant sides.size == given.rows.size and every side in sides { side < 8 }

    if row.kind == :split { sides[at] = put_radical_first(edit row, uses) }
  }

  part_rows = table.order.filter(at => uses[at] > 0)
  if part_rows.size > max_parts { return false }
  table.order.retain(at => uses[at] == 0)
  tip_rows = table.order
  proof uses_sort_out(given, uses, table.rows, part_rows, tip_rows)

  var plan = Plan(table.rows, part_rows)
  plan.count(table.rows, part_rows, tip_rows)
  if not plan.fits(table.rows) { return false }
  plan.put_header(table.rows, tip_rows.size, edit out)

  start = out.size
  size = columns_size(part_rows.size + tip_rows.size, part_rows.size)
  out.reserve_exact(size + 4)
  out.grow_by(size, 0)
  plan.put_columns(table.rows, sides, part_rows, tip_rows, edit out[start..])
  true
}

fn columns_size(node_count: Size, part_count: Size) -> Size {
  5 * node_count + node_count.ceil_div(4) + part_count
}

const whole_bonus = 1 << 30

// Counts the splits that each row is a part of. An unsplit piece gets more than any other could.
fn count_uses(table: Table) -> List<u32> {
  proved require table.is_sound(), table.order.size <= max_nodes
  claim never panics
  claim are_used(table, result, table.order.size)

  var uses = List.filled(table.rows.size, u32(0))
  for index, at in table.order {
    invariant are_used(table, uses, index) and every each, count in uses {
      count <= 2 * index + if table.order[..index].has(u32(each)) { whole_bonus } else { 0 }
    }

    row = table.rows[at]
    if row.kind == :split {
      uses[row.first] += 1
      uses[row.second] += 1
    } else {
      uses[at] += whole_bonus
    }
  }

  uses
}

// Makes `first` a split's radical and `second` its stem, and returns the radical's side. Either
// choice gives the same answers, but a search is quickest if radicals are few and unsplit.
inline fn put_radical_first(edit row: Row, uses: [u32]) -> u8 {
  proved require max(row.first, row.second) < uses.size
  claim result < 8, is_turned(row, old row)

  chosen = Int(uses[row.second] > uses[row.first])
  halves = [row.first, row.second]
  (row.first, row.second) = (halves[chosen], halves[1 - chosen])
  u8(Int([row.layout.first, row.layout.second][chosen]))
}

type Plan {
  parts: List<Part>,   // by their nodes
  node_of: List<u16>,  // by their rows
  whole_count: Size,
}

type Part {
  row: u32,
  height: u8 = 0,

  // The nodes that have it as their radical.
  part_count: u32 = 0,
  tip_count: u32 = 0,

  // The tips that have it as their stem, and all that's in its run.
  tips_on: u32 = 0,
  run_links: u32 = 1,
  run_parts: u32 = 1,
}

// Numbers the parts: the unsplit ones, and then those that have each part in turn as their radical.
fn Plan.new(all: [Row], part_rows: [u32]) -> Plan {
  proved require are_sorted_out(all, part_rows, [])
  claim never panics
  claim terminates
  claim result.is_numbered(all, part_rows), result.is_uncounted()

  // Until a part is numbered, its entry is the head of a chain of those that it's the radical of.
  var node_of = List.filled(all.size, no_part), next = List.filled(part_rows.size, no_part)
  spec radicals = radicals_of(all, part_rows)
  for index, at in reverse part_rows {
    invariant are_chained(radicals, next, index) and node_of.size == all.size
    invariant every each, head in node_of { is_next(radicals, each, index, head) }

    if all[at].kind == :split {
      next[index] = replace(edit node_of[all[at].first], u16(index))
    }
  }

  var parts = part_rows.filter(at => all[at].kind == :whole).map(row => Part { row })
  whole_count = parts.size
  parts.reserve_exact(part_rows.size - whole_count)
  spec var listed = part_rows.filter(at => all[at].kind == :whole)
  for node in 0..part_rows.size {
    invariant are_listed(parts, listed, part_rows) and whole_count <= parts.size
    invariant is_grown(listed, part_rows, radicals, node, 0) and node_of.size == all.size
    invariant every each in 0..node { node_of[listed[each]] == each }
    invariant every at in part_rows {
      listed[..node].has(at) or is_next(radicals, at, 0, node_of[at])
    }

    prove node < listed.size by {
      if node == listed.size {
        all_are_reached(all, part_rows, listed, part_rows.size)
        is_no_longer(part_rows, listed)
      }
    }

    var index = replace(edit node_of[parts[node].row], u16(node))
    spec before = listed
    while index != no_part {
      invariant are_listed(parts, listed, part_rows) and before.is_prefix_of(listed)
      invariant is_grown(listed, part_rows, radicals, node, index)
      invariant index == no_part or radicals.get(index) == Int(listed[node])
      decreases no_part - index

      proof is_no_longer(listed, part_rows)
      spec listed.push(part_rows[index])
      parts.push(Part { row: part_rows[index] })
      parts[node].part_count += 1
      index = next[index]
    }
  }

  proof is_no_longer(listed, part_rows)
  proof all_are_reached(all, part_rows, listed, part_rows.size)
  Plan { parts, node_of, whole_count }
}

fn Plan.count(edit self, all: [Row], part_rows: [u32], tip_rows: [u32]) {
  proved require are_sorted_out(all, part_rows, tip_rows)
  proved require @is_numbered(all, part_rows), @is_uncounted()
  claim never panics
  claim @is_numbered(all, part_rows), @is_counted(all, part_rows, tip_rows)

  spec stems = stems_of(all, part_rows, part_rows)
  spec tips = stems_of(all, part_rows, tip_rows)
  spec radicals = @radicals_of(all, tip_rows)
  prove is_forest(stems, tips)
  for index, at in tip_rows {
    invariant @is_numbered(all, part_rows) and @node_of == old @node_of
    invariant @has_tips(radicals[..index]) and every each in @parts { each.height == 0 }
    invariant every row in part_rows {
      @parts[@node_of[row]].run_links == 1 + @parts[@node_of[row]].tips_on
        and @parts[@node_of[row]].run_parts == 1
    }

    invariant every stem, row in part_rows {
      @parts[@node_of[row]].tips_on == count_of(tips[..index], stem)
    }

    @parts[@node_of[all[at].first]].tip_count += 1
    edit stem = @parts[@node_of[all[at].second]]
    stem.tips_on += 1
    stem.run_links += 1
  }

  prove every stem in 0..stems.size {
    runs_on(stems, tips, stem, stem + 1, stems.size) == 0
      and runs_on(stems, [], stem, stem + 1, stems.size) == 0
  } by {
    unfold runs_on(stems, tips, stem, stem + 1, stems.size)
  }

  for index, at in reverse part_rows {
    invariant @is_numbered(all, part_rows) and @node_of == old @node_of
    invariant @has_runs(part_rows, stems, tips, index)

    proof one_more_run(stems, tips, index)
    proof one_more_run(stems, [], index)
    if all[at].kind != :split { continue }
    proof runs_shrink(stems, tips, stems[index], index)
    proof runs_shrink(stems, [], stems[index], index)
    Part { run_links, run_parts, .. } = copy @parts[@node_of[at]]
    edit stem = @parts[@node_of[all[at].second]]
    stem.run_links += run_links
    stem.run_parts += run_parts
  }

  for at in part_rows {
    invariant every each in @parts { each.height < all[each.row].strokes }

    if all[at].kind != :split { continue }
    @parts[@node_of[at]].height = @parts[@node_of[all[at].second]].height + 1
  }
}

fn Part.is_radical(self) -> Bool { @part_count > 0 or @tip_count > 0 }

fn Plan.fits(self, all: [Row]) -> Bool {
  proved require @has_rows(all)
  claim never panics

  split = @parts[@whole_count..]
  held = split.sum(each => if each.is_radical() { Int(all[each.row].strokes) } else { 0 })
  held <= max_held and split.all(each => each.height <= max_height)
}

fn Plan.put_header(self, all: [Row], tip_count: Size, edit out: List<u8>) {
  proved require @has_rows(all), tip_count <= max_nodes
  claim never panics

  radical_count = @whole_count + @parts[@whole_count..].count(each => each.is_radical())
  for count in [@whole_count, radical_count, @parts.size, @parts.size + tip_count] {
    leb128.put(edit out, u64(count))
  }

  for node, each in @parts {
    if node >= @whole_count and not each.is_radical() { continue }
    for number in [u32(node), all[each.row].strokes, each.part_count, each.tip_count] {
      leb128.put(edit out, number)
    }
  }
}

// Where the next of each thing goes, among those that have one part as their radical or stem.
type Next { tip: u32 = 0, tip_link: u32 = 0, part_link: u32 = 0, height: u32 = 0 }

fn Plan.put_columns(
  self,
  all: [Row],
  sides: [u8],
  part_rows: [u32],
  tip_rows: [u32],
  edit out: [u8],
) {
  proved require are_sorted_out(all, part_rows, tip_rows)
  proved require @is_numbered(all, part_rows), @is_counted(all, part_rows, tip_rows)
  proved require sides.size == all.size, every side in sides { side < 8 }
  proved require out.size == columns_size(part_rows.size + tip_rows.size, part_rows.size)
  claim never panics

  spec stems = stems_of(all, part_rows, part_rows)
  spec tips = stems_of(all, part_rows, tip_rows)
  spec radicals = @radicals_of(all, tip_rows)
  prove is_forest(stems, tips)
  node_count = part_rows.size + tip_rows.size
  heights = out.size - part_rows.size

  // The last entry is for the ground, which the unsplit pieces stand on.
  var next = List.filled(@parts.size + 1, Next {}), tip = u32(@parts.size)
  for node, each in @parts {
    invariant tip == @parts.size + radicals.count(radical => radical < node)
    invariant next.size == @parts.size + 1 and next[@parts.size] == Next {}
    invariant every earlier in 0..node {
      next[earlier].tip + count_of(radicals, earlier) <= node_count
    }

    prove radicals.count(radical => radical < node + 1)
      == radicals.count(radical => radical < node) + count_of(radicals, node)

    next[node].tip = tip
    tip += each.tip_count
  }

  proof runs_cover(stems, tips, 0)
  proof runs_cover(stems, [], 0)
  for index, at in part_rows {
    invariant next.size == @parts.size + 1 and has_room(next[@parts.size], stems, tips, -1, index)
    invariant every each in 0..@parts.size {
      next[each].tip + count_of(radicals, each) <= node_count
    }

    invariant every stem, row in part_rows[..index] {
      has_room(next[@node_of[row]], stems, tips, stem, index)
        and next[@node_of[row]].tip_link + count_of(tips, stem) <= node_count
    }

    proof one_more_run(stems, tips, index)
    proof one_more_run(stems, [], index)
    node = @node_of[at]
    each = @parts[node]
    stem: Int = if all[at].kind == :split { @node_of[all[at].second] } else { @parts.size }
    Next { part_link: link, height, .. } = copy next[stem]
    prove has_room(next[stem], stems, tips, stems[index], index)
    prove each.run_links == run_of(stems, tips, index), each.run_parts == run_of(stems, [], index)
    next[stem].part_link += each.run_links
    next[stem].height += each.run_parts
    next[node].tip_link = link + 1
    next[node].part_link = link + 1 + each.tips_on
    next[node].height = height + 1
    out[heights + height] = each.height
    put_node(edit out, node_count, node, link, all[at].rank * 8 + sides[at])
  }

  for index, at in tip_rows {
    invariant next.size == @parts.size + 1 and every each in 0..@parts.size {
      next[each].tip + count_of(radicals[index..], each) <= node_count
    }

    invariant every stem, row in part_rows {
      next[@node_of[row]].tip_link + count_of(tips[index..], stem) <= node_count
    }

    (radical, stem) = (@node_of[all[at].first], @node_of[all[at].second])
    label = all[at].rank * 8 + sides[at]
    put_node(edit out, node_count, next[radical].tip, next[stem].tip_link, label)
    next[radical].tip += 1
    next[stem].tip_link += 1
  }
}

inline fn put_node(edit out: [u8], node_count: Size, node: Size, link: Size, label: u32) {
  proved require max(node, link) < node_count <= max_nodes, label < 1 << 24
  proved require out.size >= columns_size(node_count, 0)
  claim never panics

  out.store_le16(2 * node, u16.wrap(label))
  out[2 * node_count + node] = u8(label >> 16)
  out.store_le16(3 * node_count + 2 * link, u16(node / 4))
  out[5 * node_count + link / 4] |= u8((node % 4) << (2 * (link % 4)))
}
