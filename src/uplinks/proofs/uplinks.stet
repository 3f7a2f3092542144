// What a graph of version 1 holds, as the loader proves it, and how that's read as a table.

part of uplinks

pub spec data Link { parent: Int, side: Side }

// A node as the file lists it. An unnamed one's rank is beyond any character's.
pub spec data Entry { strokes: Int, rank: Int, list: List<u8>, links: List<Link> }

pub spec fn Entry.name(self) -> Char? {
  opaque

  claim every character: Char { (result == character) == (nodes.rank_of(character) == @rank) }

  if 0 <= @rank < nodes.code_points { nodes.character_at(@rank) } else { none }
}

// Whether the rest of an upward list, which has got as far as one parent, is some links.
pub spec fn spells(list: [u8], at: Int, parent: Int, links: [Link]) -> Bool {
  decreases links.size

  if not 0 <= at < list.size { return at == list.size and links.is_empty() }
  link = links.first() else return false
  size = leb128.end(list[at..], 0)
  size > 0
    and leb128.first(list[at..]) == 8 * (link.parent - parent) + Int(link.side)
    and spells(list, at + size, link.parent, links[1..])
}

// The links in the rest of an upward list, as far as they can be read.
spec fn links_in(list: [u8], at: Int, parent: Int) -> [Link] {
  decreases list.size - at

  if not 0 <= at < list.size { return [] }
  (size, code) = (leb128.end(list[at..], 0), leb128.first(list[at..]))
  if not 0 < size <= list.size - at or code < 0 { return [] }
  link = Link { parent: parent + code / 8, side: Side.all.get(code % 8) else :overlaid }
  [link] + links_in(list, at + size, link.parent)
}

// The places where one node is a part of uplinks parent.
pub spec fn parts_from(links: [Link], node: Int, parent: Int) -> [Part] {
  claim every each in result { each.node == node }
  claim result.is_empty() or any link in links { link.parent == parent }
  decreases links.size

  last = links.last() else return []
  parts_from(links[..links.size - 1], node, parent)
    + if last.parent == parent { [Part { node, side: last.side }] } else { [] }
}

// The parts that a parent has among the first few nodes.
pub spec fn parts_among(entries: [Entry], count: Int, parent: Int) -> [Part] {
  claim every each in result { 0 <= each.node < count }
  decreases count

  if not 0 < count <= entries.size { return [] }
  parts_among(entries, count - 1, parent) + parts_from(entries[count - 1].links, count - 1, parent)
}

spec fn links_to(links: [Link], parent: Int) -> Int { links.count(link => link.parent == parent) }

// The strokes of those parts.
spec fn strokes_among(entries: [Entry], count: Int, parent: Int) -> Int {
  decreases count

  if not 0 < count <= entries.size { return 0 }
  strokes_among(entries, count - 1, parent)
    + entries[count - 1].strokes * links_to(entries[count - 1].links, parent)
}

// Whether these are the first of some number of nodes. They're in the order of results, their links
// go forward, and each has the strokes of its parts.
pub spec fn are_entries(entries: [Entry], node_count: Int) -> Bool {
  (every at, entry in entries {
    1 <= entry.strokes <= source.max_strokes
      and (entry.rank >= nodes.code_points or entry.name() is not none)
      and (every link in entry.links { at < link.parent < node_count })
      and (strokes_among(entries, at, at) == 0 or strokes_among(entries, at, at) == entry.strokes)
  })
    and every j in 0..entries.size {
      every i in 0..j { is_before(entries[i], entries[j]) }
    }
}

pub spec fn is_before(a: Entry, b: Entry) -> Bool {
  (a.strokes < b.strokes or (a.strokes == b.strokes and a.rank <= b.rank))
    and (a.rank != b.rank or a.rank >= nodes.code_points)
}

proof fn one_more_entry(entries: [Entry], next: Entry, node_count: Int) {
  spec at = entries.size

  require are_entries(entries, node_count), every entry in entries { is_before(entry, next) }
  require 1 <= next.strokes <= source.max_strokes,
    next.rank >= nodes.code_points or next.name() is not none
  require every link in next.links { at < link.parent < node_count }
  require strokes_among(entries, at, at) == 0 or strokes_among(entries, at, at) == next.strokes

  claim are_entries(entries + [next], node_count)
  claim every parent: Int {
    strokes_among(entries + [next], at + 1, parent)
      == strokes_among(entries, at, parent) + next.strokes * links_to(next.links, parent)
  }
}

pub spec fn Uplinks.is_sound(self) -> Bool {
  are_entries(@entries, @entries.size)
    and @has_runs()
    and @has_lists()
    and (@runs.last()?.end else 0) == @entries.size
}

// Whether the nodes so far are sound, and the loader's own lists agree with them.
spec fn Uplinks.is_loading(self, node_count: Int, part_strokes: [u32], seen: Ranks) -> Bool {
  are_entries(@entries, node_count)
    and @has_runs()
    and @has_lists()
    and @entries.size <= node_count
    and part_strokes.size == node_count
    and (every node, strokes in part_strokes {
      strokes == strokes_among(@entries, @entries.size, node)
    })
    and every entry in @entries {
      entry.rank >= nodes.code_points or (entry.rank >= 0 and seen.has(u32(entry.rank)))
    }
}

// The runs take up the nodes in turn, and give their strokes and ranks. The last may be unfinished.
spec fn Uplinks.has_runs(self) -> Bool {
  @low_ranks.size == @entries.size
    and (every at, run in @runs {
      run.start < run.end and run.start == if at == 0 { 0 } else { @runs[at - 1].end }
    })
    and (every run in @runs { run.end <= (@runs.last()?.end else 0) })
    and every run in @runs {
      every node in run.start..min(run.end, @entries.size) {
        @entries[node].strokes == run.strokes
          and @entries[node].rank == run.page * page_size + @low_ranks[node]
      }
    }
}

// Each node's bit and its block's count lead to its upward list.
spec fn Uplinks.has_lists(self) -> Bool {
  @low_ranks.size == @entries.size
    and @list_ends.last() == @links.size
    and (@entries.size % block_size == 0
      or (@blocks.last() is some(last)
        and last.has_links >> (@entries.size % block_size) == 0
        and last.lists_before + last.has_links.count_ones() == @list_ends.size - 1))
    and every node, entry in @entries {
      @holds_list(node, entry.list) and spells(entry.list, 0, node, entry.links)
    }
}

spec fn Uplinks.holds_list(self, node: Int, list: [u8]) -> Bool {
  block = @blocks.get(node / block_size) else return false
  if node < 0 or not block.has(node % block_size) { return list.is_empty() }
  number = block.number(node % block_size)
  number + 1 < @list_ends.size
    and @list_ends[number] <= @list_ends[number + 1] <= @links.size
    and @links[@list_ends[number]..@list_ends[number + 1]] == list
}

proof fn later_bits_change_nothing(block: Block, at: Lane) {
  require block.has_links >> at == 0

  spec after = Block { ..block, has_links: block.has_links | (u64(1) << at) }
  claim not block.has(at),
    after.has(at),
    after.number(at) == block.lists_before + block.has_links.count_ones()
  claim after.has_links.count_ones() == block.has_links.count_ones() + 1
  claim at == 63 or (after.has_links >> (at + 1) == 0 and block.has_links >> (at + 1) == 0)
  claim every other in 0..at {
    after.has(other) == block.has(other) and after.number(other) == block.number(other)
  }

  prove after.has_links & ((u64(1) << at) - 1) == block.has_links by bits
  prove every other in 0..at {
    after.has_links & ((u64(1) << other) - 1) == block.has_links & ((u64(1) << other) - 1)
  }
}

pub spec fn Uplinks.table(self) -> [meaning.Node] { table_of(@entries) }

pub spec fn table_of(entries: [Entry]) -> [meaning.Node] {
  opaque

  claim result.size == entries.size
  claim every at, node in result {
    node.name == entries[at].name()
      and node.strokes == entries[at].strokes
      and node.parts == parts_among(entries, at, at)
  }

  range_list(0, entries.size).map(at => meaning.Node {
    name: entries[at].name(),
    strokes: entries[at].strokes,
    parts: parts_among(entries, at, at),
  })
}

proof fn strokes_from(entries: [Entry], links: [Link], node: Int, parent: Int) {
  require 0 <= node < entries.size
  claim meaning.strokes_in(table_of(entries), parts_from(links, node, parent))
    == entries[node].strokes * links_to(links, parent)
  decreases links.size

  if not links.is_empty() { strokes_from(entries, links[..links.size - 1], node, parent) }
}

proof fn strokes_add_up(entries: [Entry], count: Int, parent: Int) {
  require 0 <= count <= entries.size
  claim meaning.strokes_in(table_of(entries), parts_among(entries, count, parent))
    == strokes_among(entries, count, parent)
  decreases count

  if count > 0 {
    strokes_add_up(entries, count - 1, parent)
    strokes_from(entries, entries[count - 1].links, count - 1, parent)
  }
}

pub proof fn is_a_table(entries: [Entry]) {
  require are_entries(entries, entries.size)

  spec table = table_of(entries)
  claim meaning.is_table(table)

  prove every at, node in table {
    node.parts.is_empty() or node.strokes == meaning.strokes_in(table, node.parts)
  } by {
    strokes_add_up(entries, at, at)
    prove every each in node.parts { meaning.strokes_at(table, each.node) >= 1 }
  }
}

// A parent's parts are in the order that a sweep of the links meets them.
pub proof fn parts_come_in_turn(entries: [Entry], node: Int, count: Int, parent: Int) {
  require 0 <= node < parent <= entries.size, 0 <= count <= entries[node].links.size
  claim (
    parts_among(entries, node, parent) + parts_from(entries[node].links[..count], node, parent)
  ).is_prefix_of(parts_among(entries, parent, parent))

  nodes_come_in_turn(entries, node + 1, parent, parent)
}

pub proof fn nodes_come_in_turn(entries: [Entry], count: Int, more: Int, parent: Int) {
  require 0 <= count <= more <= entries.size
  claim parts_among(entries, count, parent).is_prefix_of(parts_among(entries, more, parent))
  decreases more

  if count < more { nodes_come_in_turn(entries, count, more - 1, parent) }
}
