// The graph of version 2, which is the faster to load and search.
//
// One part of each split is called its radical, and the other its stem. The radical is the one that
// more characters share, and needn't be the dictionary's. So a piece has two kinds of upward list:
//
// - The nodes that have it as their radical are numbered in a row, in the order of results. That
//   list takes no room, and a node's number tells what its radical is.
// - The nodes that have it as their stem are linked to. Each node has one stem, so these links form
//   a forest whose roots are the unsplit pieces. It's laid out depth first, which puts everything
//   that's built on a stem, at any height, in one run of links.
//
// Nodes that are unsplit or inside another are called parts, and the rest are tips. The parts are
// numbered before the tips, so a radical has a row of each. A part's link is followed by those of
// the tips on it, and then by the runs of the parts on it.

part soundness

import masks
import ../layout { Side }
import ../nodes
import ../spots { Position, Spot }

pub const version: u8 = 2

// A table that's beyond any of these gets version 1 instead.
pub const max_nodes = 1 << 18
pub const max_parts = (1 << 16) - 1
pub const max_strokes = 255
pub const max_height = 31     // the stems under one part
pub const max_held = 1 << 18  // the strokes of all the radicals that are split

pub type Node = Int where 0 <= it < max_nodes

// A node's strokes, its rank and the side that its radical is on, in 8, 21 and 3 bits. So labels
// sort in the order of results.
pub type Label = u32

// The rank of each node with no name, which is a group or a circled number.
pub const unnamed_rank = 0x11_0000

pub const first_surrogate = u32(nodes.rank_of('\u{d7ff}') + 1)

pub inline fn strokes_of(label: Label) -> u32 { label >> 24 }
pub inline fn rank_of(label: Label) -> u32 { (label >> 3) & 0x1f_ffff }
pub inline fn side_of(label: Label) -> u32 { label & 7 }
pub inline fn is_named(label: Label) -> Bool { rank_of(label) != unnamed_rank }

pub inline fn name_of(label: Label) -> Char {
  // This recovers a character from its rank as `nodes.character_at` does, but with no division.
  claim if rank_of(label) < unnamed_rank { nodes.rank_of(result) == rank_of(label) }

  code = rank_of(label) + u32('一')
  Char(min(code, code -% u32(unnamed_rank)))
}

// The numbers from `start` to before `end`.
pub data Span { start: u32 = 0, end: u32 = 0 }

pub inline fn Span.size(self) -> Int { Int(@end) - @start }

// A part, and the nodes that have it as their radical.
pub data Radical { node: u16, parts: Span = Span {}, tips: Span = Span {} }

pub fn Radical.size(self) -> Int { @parts.size() + @tips.size() }

// Says that a piece is inside the radical at some index, with a bit for each Spot that it's in.
pub data Holder { piece: u16, radical: u16, spots: u32 }

// Links are compared this many at a time.
pub const window = 32

// Links are read in blocks, so the last is followed by some that lead to no part.
pub const spare_links = 64

pub const no_part: u16 = 0xffff

pub data Forest {
  whole_count: Size,  // the unsplit pieces, which are the first nodes and the first radicals
  labels: List<Label>,
  radicals: List<Radical>,  // in order of their nodes
  holders: List<Holder>,    // in order of their pieces

  // A link is a node's number. Its high 16 bits are enough to rule out most links.
  link_highs: List<u16>,
  link_lows: List<u8>,  // four to a byte

  // For each part, its stem, and the run that begins with its own link.
  stems: List<u16>,
  runs: List<Span>,

  // A hash table of the parts' names.
  buckets: List<u16>,
  next_in_bucket: List<u16>,
}

pub inline fn Forest.is_part(self, node: Node) -> Bool { node < @runs.size }

pub inline fn Forest.link(self, at: Size) -> Node {
  proved require at < @link_highs.size, at / 4 < @link_lows.size
  claim never panics
  claim result == @link_at(at)

  4 * Int(@link_highs[at]) + ((Int(@link_lows[at / 4]) >> (2 * (at % 4))) & 3)
}

// Writes the nodes of some links, and up to 16 more after them.
pub inline fn Forest.unpack_links(self, start: u32, count: u32, edit out: [u32]) {
  claim every k in 0..count { out[k] == @link_at(start + k) }

  var done: Size = 0
  loop {
    invariant done % 16 == 0 and (done == 0 or done < count) and done <= out.size
    invariant every k in 0..done { out[k] == @link_at(start + k) }
    decreases count - done

    @unpack_row(done + start, edit out[done..done + 16])
    done += 16
    if done >= count { return }
  }
}

inline fn Forest.unpack_row(self, at: Size, edit row: [u32]) {
  require row.size == 16
  claim every k in 0..16 { row[k] == @link_at(at + k) }

  highs = @link_highs[at..at + 16]
  lows = u32.wrap(@link_lows.load_le64(at / 4) >> (2 * (at % 4)))
  for k in 0..16 {
    invariant every i in 0..k { row[i] == @link_at(at + i) }

    prove (lows >> (2 * k)) & 3 == (Int(@link_lows[(at + k) / 4]) >> (2 * ((at + k) % 4))) & 3 by {
      cases at % 4, k
    }

    prove @link_at(at + k) == 4 * Int(highs[k]) + ((lows >> (2 * k)) & 3) by {
      unfold link_in(@link_highs, @link_lows, at + k)
    }

    row[k] = (u32(highs[k]) << 2) | ((lows >> (2 * k)) & 3)
  }
}

// Returns the stem of the node that a link leads to.
pub inline fn Forest.stem_at(self, at: Size) -> Node {
  proved require @has_graph(), at < @labels.size
  claim never panics
  claim terminates
  claim result == @stem(@link_at(at))

  node = @link(at)
  if @is_part(node) { return @stems[node] }

  // A tip's stem is the last part before it.
  last_high = u16((@runs.size - 1) / 4)
  proof @stem_of_tip(node)
  var end = at
  loop {
    invariant @last_part(at) < end <= at
    decreases end

    start = max(end - window, 0)
    highs = @link_highs[start..start + window]
    near = u64(masks.bitmask_x32(k => highs[k] <= last_high)) & ((u64(1) << (end - start)) - 1)
    prove @last_part(at) < start or (near >> (@last_part(at) - start)) & 1 == 1
    end = start + max(near.bit_width() - 1, 0)
    prove @last_part(at) <= end
    if @is_part(@link(end)) {
      prove end == @last_part(at)
      return @link(end)
    }
  }
}

pub inline fn bucket_of(rank: u32, bucket_count: Size) -> Size {
  Size((u64(rank *% 0x9e37_79b1) * u64(bucket_count)) >> 32)
}

pub inline fn Forest.find_part(self, character: Char) -> u16? {
  spec wanted = nodes.rank_of(character)
  proved require @has_buckets()
  claim never panics
  claim terminates
  claim if result is some(node) { node < @runs.size and rank_of(@labels[node]) == wanted }
  claim if result is none {
    every node in 0..@runs.size { rank_of(@labels[node]) != wanted }
  }

  rank = u32(nodes.rank_of(character))
  spec bucket = bucket_of(rank, @buckets.size)

  var node = @buckets[bucket_of(rank, @buckets.size)]
  while node != no_part {
    invariant node == no_part
      or (node < @runs.size and bucket_at(@labels, @buckets.size, node) == bucket)
    invariant every other in 0..min(Int(node), @runs.size) { rank_of(@labels[other]) != rank }
    decreases no_part - node

    if rank_of(@labels[node]) == rank { return node }
    node = @next_in_bucket[node]
  }

  none
}

// A tip is seldom asked for as a piece, so the tips have no hash table.
pub simd fn Forest.has_tip(self, character: Char) -> Bool {
  claim result
    == any node in @runs.size..@labels.size { rank_of(@labels[node]) == nodes.rank_of(character) }

  rank = u32(nodes.rank_of(character))
  @labels[@runs.size..].any(label => rank_of(label) == rank)
}

pub fn Forest.label_of(self, character: Char) -> Label? {
  spec wanted = nodes.rank_of(character)
  proved require @has_buckets()
  claim never panics
  claim if result is some(label) {
    @labels.has(label) and rank_of(label) == wanted
  } else {
    every label in @labels { rank_of(label) != wanted }
  }

  if @find_part(character) is some(node) { return @labels[node] }
  rank = u32(nodes.rank_of(character))
  copy @labels[@runs.size..].first_where(label => rank_of(label) == rank)
}

// Returns a part's lists as a radical, which may be empty.
pub inline fn Forest.as_radical(self, node: u16) -> Radical {
  proved require @has_graph()
  claim never panics
  claim result.node == node
  claim result.parts.start <= result.parts.end <= @runs.size,
    result.tips.start <= result.tips.end <= @labels.size
  claim @radicals.has(result)
    or (result == Radical { node } and every each in @radicals { each.node != node })

  if node < @whole_count { return @radicals[node] }
  split = @radicals[@whole_count..]
  if split.get(split.partition_point(each => each.node < node)) is some(found)
      and found.node == node {
    return found
  }

  Radical { node }
}

// Returns the radical of a node that's split.
pub fn Forest.radical_of(self, node: Node) -> u16 {
  claim if @has_graph() and @whole_count <= node < @labels.size { result == @radical(node) }

  is_part = @is_part(node)
  at = @radicals.partition_point(each => (if is_part { each.parts } else { each.tips }).end <= node)
  @radicals[at].node
}

// Returns roughly how many nodes have a character, from the sizes of its upward lists.
pub fn Forest.count_above(self, character: Char) -> Int {
  proved require @is_sound()
  claim never panics
  claim 0 <= result <= @labels.size

  piece = @find_part(character) else return 0
  var count = @runs[piece].size() + @as_radical(piece).size()
  for holder in @holders_of(piece) {
    if count >= @labels.size { break }
    count += @radicals[holder.radical].size()
  }

  min(count, @labels.size)
}

// Returns the radicals that have a piece inside them.
pub fn Forest.holders_of(self, piece: u16) -> [Holder] {
  proved require is_by_piece(@holders)
  claim never panics
  claim every holder in result { holder.piece == piece and @holders.has(holder) }
  claim every holder in @holders { holder.piece != piece or result.has(holder) }

  rest = @holders[@holders.partition_point(each => each.piece < piece)..]
  rest[..rest.partition_point(each => each.piece == piece)]
}
