// Reads a forest from the body of a file, which has:
//
//   the numbers of unsplit pieces, radicals, parts and nodes, in LEB128
//   for each radical:  its node, its strokes, and its numbers of parts and tips, in LEB128
//   for each node:     the low 16 bits of its label
//   for each node:     the next 8 bits
//   for each link:     its high 16 bits
//   for each link:     its low 2 bits, four to a byte
//   for each link to a part:  a byte for that part's height, which is 0 if it's unsplit
//
// The lowest bits come first. Strokes are added up as the file is read, and all that a search
// relies on is checked, in case the file was made to pass its checksum.

import cursor { Cursor }
import masks
import ../envelope { LoadError }
import ../layout { Side }
import ../nodes
import ../spots { Spot }
import ./forest { Forest, Holder, Label, Radical, Span, group_rank, max_height, no_part, window }

pub fn load(file: [u8]) -> Forest fails LoadError {
  read(envelope.open(file, forest.version)) catch cursor.Error(_) { fail :damaged }
}

fn read(body: [u8]) -> Forest fails LoadError | cursor.Error {
  var input = cursor.new(body)
  whole_count = input.varint_size()
  radical_count = input.varint_size()
  part_count = input.varint_size()
  node_count = input.varint_size()
  if not whole_count <= radical_count <= part_count <= node_count <= input.remaining()
      or part_count > forest.max_parts
      or node_count > forest.max_nodes {
    fail LoadError.damaged
  }

  (radicals, radical_strokes) =
    read_radicals(edit input, whole_count, radical_count, part_count, node_count)
  label_lows = input.bytes(2 * node_count)
  label_highs = input.bytes(node_count)
  link_highs = input.bytes(2 * node_count)
  link_lows = input.bytes(node_count.ceil_div(4))
  heights = input.bytes(part_count)
  if not input.is_at_end() { fail LoadError.damaged }

  var graph = Forest {
    whole_count,
    labels: List.filled(node_count, 0),
    radicals,
    holders: [],
    link_highs: padded(link_highs),
    link_lows: concat([link_lows, [u8(0); window / 4]]),
    stems: List.filled(part_count, no_part),
    runs: List.filled(part_count, Span {}),
    buckets: List.filled(part_count / 4 + 1, no_part),
    next_in_bucket: List.filled(part_count, no_part),
  }

  // This gets each part's own strokes, and for each tip those of its stem.
  var strokes = List.filled(node_count, u8(0))
  for at, radical in graph.radicals {
    if at < whole_count { strokes[at] = radical_strokes[at] }
    strokes[radical.parts.start..radical.parts.end].fill(radical_strokes[at])
  }

  place_parts(edit graph, heights, edit strokes[..part_count])
  reach_tips(graph, edit strokes)

  put_labels(edit graph.labels, Span { end: u32(whole_count) }, label_lows, label_highs, strokes, 0)
  for at, radical in graph.radicals {
    if strokes[radical.node] != radical_strokes[at] { fail LoadError.damaged }
    put_labels(edit graph.labels, radical.parts, label_lows, label_highs, strokes, 0)
    put_labels(
      edit graph.labels,
      radical.tips,
      label_lows,
      label_highs,
      strokes,
      radical_strokes[at],
    )
  }

  hash_names(graph.labels[..part_count], edit graph.buckets, edit graph.next_in_bucket)
  graph.holders = find_holders(graph)
  graph
}

// Returns the radicals and the strokes that each is said to have. Their lists take up all the nodes
// that are split.
fn read_radicals(
  edit input: Cursor,
  whole_count: Size,
  count: Size,
  part_count: Size,
  node_count: Size,
) -> (List<Radical>, List<u8>) fails LoadError | cursor.Error {
  require whole_count <= part_count <= node_count <= forest.max_nodes,
    part_count <= forest.max_parts

  var radicals = List<Radical>(), strokes = List<u8>()
  var parts = Span { end: u32(whole_count) }, tips = Span { end: u32(part_count) }
  radicals.reserve_exact(count)
  for at in 0..count {
    node = input.varint_size()
    if node >= part_count or (at < whole_count and node != at) { fail LoadError.damaged }
    if radicals.last() is some(last) and node <= last.node { fail LoadError.damaged }
    strokes.push(u8.of(input.varint_size()) else fail LoadError.damaged)
    parts = span_after(parts, input.varint_size(), u32(part_count))
    tips = span_after(tips, input.varint_size(), u32(node_count))
    radicals.push(Radical { node: u16(node), parts, tips })
  }

  if parts.end != part_count or tips.end != node_count { fail LoadError.damaged }
  (radicals, strokes)
}

fn span_after(last: Span, size: Size, most: u32) -> Span fails LoadError {
  if size > Int(most) - last.end { fail :damaged }
  Span { start: last.end, end: u32(size + last.end) }
}

simd fn padded(bytes: [u8]) -> List<u16> {
  var highs = List.filled(bytes.size / 2 + window, no_part)
  for at in 0..bytes.size / 2 { highs[at] = bytes.load_le16(2 * at) }
  highs
}

// Finds each part's stem and run, and adds its stem's strokes to those of its radical. Checks that
// each part has one link.
simd fn place_parts(edit graph: Forest, heights: [u8], edit strokes: [u8]) fails LoadError {
  node_count = graph.labels.size
  last_high = u16(heights.size / 4)

  // The latest part at each height, and its strokes, after an entry for the ground.
  var path = [no_part; max_height + 2], path_strokes = [u8(0); max_height + 2]
  var in_order = List.filled(heights.size, u16(0)), placed: Size = 0, tallest = 0
  for start in 0..node_count by window {
    highs = graph.link_highs[start..start + window]
    var near = masks.bitmask_x32(k => highs[k] <= last_high)
    while near != 0 {
      at = start + near.trailing_zeros()
      near &= near - 1
      node = graph.link(at)
      if node >= heights.size { continue }
      if placed >= heights.size { fail :damaged }

      height = heights[placed]
      if height > tallest or height > max_height or (height == 0) != (node < graph.whole_count) {
        fail :damaged
      }

      if graph.runs[node].end != 0 { fail :damaged }
      total = strokes[node].checked_add(path_strokes[height]) else fail :damaged
      graph.runs[node] = Span { start: u32(at), end: 1 }
      graph.stems[node] = path[height]
      strokes[node] = total
      tallest = height + 1
      (path[height + 1], path_strokes[height + 1]) = (u16(node), total)
      in_order[placed] = u16(node)
      placed += 1
    }
  }

  if placed != heights.size { fail :damaged }

  // A run ends where the next part's begins, or else with the last run inside it.
  var next_start = u32(node_count)
  for node in reverse in_order {
    end = max(graph.runs[node].end, next_start)
    graph.runs[node].end = end
    next_start = graph.runs[node].start
    if edit graph.runs.get(graph.stems[node]) is some(outer) { outer.end = max(outer.end, end) }
  }
}

// Gives each tip the strokes of the last part before it. There are as many links as nodes, so if a
// tip has two, another is left with no strokes, and `put_labels` refuses that.
fn reach_tips(graph: Forest, edit strokes: [u8]) fails LoadError {
  var of_stem = u8(0)
  for at in 0..strokes.size {
    edit count = strokes.get(graph.link(at)) else fail :damaged
    of_stem = count | (of_stem & (u8(Int(count != 0)) -% 1))
    count = of_stem
  }
}

const first_surrogate = u32(nodes.rank_of('\u{d7ff}') + 1)

// Puts together the labels of one list, and checks that they're valid and in order.
simd fn put_labels(
  edit labels: [Label],
  span: Span,
  lows: [u8],
  highs: [u8],
  strokes: [u8],
  more: u8,
) fails LoadError {
  require span.start <= span.end <= labels.size
  require lows.size == 2 * labels.size, highs.size == labels.size, strokes.size == labels.size

  var faults: u32 = 0
  for node in Int(span.start)..span.end {
    total = u32(strokes[node]) + more
    label = (total <<% 24) | (u32(highs[node]) << 16) | lows.load_le16(2 * node)
    rank = forest.rank_of(label)
    is_bad = (strokes[node] == 0)
      | (total > forest.max_strokes)
      | (forest.side_of(label) == 7)
      | (rank > group_rank)
      | (rank -% first_surrogate < 0x800)
    faults |= if is_bad { 1 } else { 0 }
    labels[node] = label
  }

  for node in Int(span.start) + 1..span.end {
    faults |= if labels[node - 1] > (labels[node] | 7) { 1 } else { 0 }
  }

  if faults != 0 { fail :damaged }
}

fn hash_names(labels: [Label], edit buckets: [u16], edit next_in_bucket: [u16]) {
  for node, label in labels {
    if not forest.is_named(label) { continue }
    bucket = forest.bucket_of(forest.rank_of(label), buckets.size)
    next_in_bucket[node] = replace(edit buckets[bucket], u16(node))
  }
}

// Unfolds each radical that's split, to list the pieces inside it.
fn find_holders(graph: Forest) -> List<Holder> fails LoadError {
  split = graph.radicals[graph.whole_count..]
  if split.sum(each => Int(forest.strokes_of(graph.labels[each.node]))) > forest.max_held {
    fail :damaged
  }

  var copies = List<Holder>(), due = List<(u16, Spot)>()
  for radical in graph.whole_count..graph.radicals.size {
    due.push((graph.radicals[radical].node, spots.whole_character))

    // allow(may-not-terminate): each half has fewer strokes than its node
    while due.pop() is some((node, spot)) {
      side = Side.all[forest.side_of(graph.labels[node])]
      for (piece, on) in [(graph.radical_of(node), side), (graph.stems[node], side.opposite())] {
        inner = spots.enter(spot, on)
        copies.push(Holder { piece, radical: u16(radical), spots: u32(1) << inner })
        if piece >= graph.whole_count { due.push((piece, inner)) }
      }
    }
  }

  copies.sort_by_int(each => each.piece)
  var holders = List<Holder>()
  for each in copies {
    if edit holders.last() is some(last)
        and (last.piece, last.radical) == (each.piece, each.radical) {
      last.spots |= each.spots
    } else {
      holders.push(each)
    }
  }

  holders
}
