// Reads a forest from the body of a file, which has:
//
//   the numbers of unsplit pieces, radicals, parts and nodes, in LEB128
//   for each radical:  its node, its strokes, and its numbers of parts and tips, in LEB128
//   for each node:     the low 16 bits of its label
//   for each node:     the next 8 bits
//   for each link:     its high 16 bits
//   for each link:     its low 2 bits, four to a byte
//   for each link to a part:  a byte for that part's height, which is 0 if it's unsplit
//
// The lowest bits come first. Strokes are added up as the file is read, and all that a search
// relies on is checked, in case the file was made to pass its checksum.

import cursor { Cursor }
import masks
import ../envelope { LoadError }
import ../layout { Side }
import ../nodes
import ../ranks { Ranks }
import ../spots { Spot }
import ./forest {
  Forest, Holder, Label, Radical, Span, group_rank, max_height, no_part, spare_links,
}

pub fn load(file: [u8]) -> Forest fails LoadError {
  tested claim never panics

  read(envelope.open(file, forest.version)) catch cursor.Error(_) { fail :damaged }
}

fn read(body: [u8]) -> Forest fails LoadError | cursor.Error {
  var input = cursor.new(body)
  whole_count = input.varint_size()
  radical_count = input.varint_size()
  part_count = input.varint_size()
  node_count = input.varint_size()
  if not whole_count <= radical_count <= part_count <= node_count <= input.remaining()
      or part_count > forest.max_parts
      or node_count > forest.max_nodes {
    fail LoadError.damaged
  }

  (radicals, radical_strokes) =
    read_radicals(edit input, whole_count, radical_count, part_count, node_count)
  label_lows = input.bytes(2 * node_count)
  label_highs = input.bytes(node_count)
  link_highs = input.bytes(2 * node_count)
  link_lows = input.bytes(node_count.ceil_div(4))
  heights = input.bytes(part_count)
  if not input.is_at_end() { fail LoadError.damaged }

  var graph = Forest {
    whole_count,
    labels: [],
    radicals,
    holders: [],
    link_highs: padded(link_highs),
    link_lows: concat([link_lows, [u8(0); spare_links / 2]]),
    stems: List.filled(part_count, 0),
    runs: List.filled(part_count, Span {}),
    buckets: List.filled(part_count / 2 + 1, no_part),
    next_in_bucket: List.filled(part_count, 0),
  }

  strokes = follow_links(edit graph, node_count, heights, radical_strokes)
  graph.labels = make_labels(label_lows, label_highs, strokes)
  check_order(graph)
  check_names(graph.labels)
  hash_names(graph.labels[..part_count], edit graph.buckets, edit graph.next_in_bucket)
  graph.holders = find_holders(graph)
  graph
}

// Sets each part's stem and run, and returns each node's strokes. A node has more than either of
// its halves, which rules out loops.
fn follow_links(
  edit graph: Forest,
  node_count: Size,
  heights: [u8],
  radical_strokes: [u8],
) -> List<u8> fails LoadError {
  parts = find_parts(graph, node_count)
  check_heights(heights, parts.nodes, u16(graph.whole_count))
  find_runs(heights, parts.nodes, parts.links, edit graph.runs)
  part_strokes =
    find_stems(heights, parts.nodes, of_radicals(graph, radical_strokes), edit graph.stems)
  var strokes = spread_strokes(graph, parts.links, part_strokes)
  for at, radical in graph.radicals {
    if strokes[radical.node] != radical_strokes[at] { fail LoadError.damaged }
    add_to_each(edit strokes[radical.tips.start..radical.tips.end], radical_strokes[at])
  }

  strokes
}

// Returns the radicals and the strokes that each is said to have. Their lists take up all the nodes
// that are split.
fn read_radicals(
  edit input: Cursor,
  whole_count: Size,
  count: Size,
  part_count: Size,
  node_count: Size,
) -> (List<Radical>, List<u8>) fails LoadError | cursor.Error {
  require whole_count <= part_count <= node_count <= forest.max_nodes,
    part_count <= forest.max_parts

  var radicals = List<Radical>(), strokes = List<u8>()
  var parts = Span { end: u32(whole_count) }, tips = Span { end: u32(part_count) }
  radicals.reserve_exact(count)
  for at in 0..count {
    node = input.varint_size()
    if node >= part_count or (at < whole_count and node != at) { fail LoadError.damaged }
    if radicals.last() is some(last) and node <= last.node { fail LoadError.damaged }
    strokes.push(u8.of(input.varint_size()) else fail LoadError.damaged)
    parts = span_after(parts, input.varint_size(), u32(part_count))
    tips = span_after(tips, input.varint_size(), u32(node_count))
    radicals.push(Radical { node: u16(node), parts, tips })
  }

  if parts.end != part_count or tips.end != node_count { fail LoadError.damaged }
  (radicals, strokes)
}

fn span_after(last: Span, size: Size, most: u32) -> Span fails LoadError {
  if size > Int(most) - last.end { fail :damaged }
  Span { start: last.end, end: u32(size + last.end) }
}

simd fn padded(bytes: [u8]) -> List<u16> {
  var highs = List<u16>()
  highs.reserve_exact(bytes.size / 2 + spare_links)
  for at in 0..bytes.size / 2 { highs.push(bytes.load_le16(2 * at)) }
  highs.grow_by(spare_links, 0xffff)
  highs
}

// The parts in the order of their links. `links` says where those are, and ends with their end.
type Parts { nodes: List<u16>, links: List<u32> }

simd fn find_parts(graph: Forest, node_count: Size) -> Parts fails LoadError {
  part_count = graph.runs.size
  var found = List.filled(part_count, u16(0)), links = List.filled(part_count + 1, u32(0))
  limit = u32(part_count)
  var count: Size = 0, block = [u32(0); 64]
  for start in 0..u32(node_count) by 64 {
    graph.unpack_links(start, 64, edit block)
    var parts = masks.bitmask_x64(k => block[k] < limit)
    while parts != 0 {
      at = parts.trailing_zeros()
      parts &= parts - 1
      if count >= found.size { fail :damaged }
      (found[count], links[count]) = (u16(block[at]), start + u32(at))
      count += 1
    }
  }

  links[part_count] = u32(node_count)
  if count != part_count or links[0] != 0 { fail :damaged }
  Parts { nodes: found, links }
}

// Checks that each part stands on the one before it or on something lower, and that just those that
// are unsplit stand on the ground.
simd fn check_heights(heights: [u8], parts: [u16], whole_count: u16) fails LoadError {
  require parts.size == heights.size

  var faults = heights.first() else 0
  for at in 1..heights.size {
    faults |= if heights[at] > Int(heights[at - 1]) + 1 { 1 } else { 0 }
  }

  for at, height in heights {
    faults |= if (height > max_height) | ((height == 0) != (parts[at] < whole_count)) {
      1
    } else {
      0
    }
  }

  if faults != 0 { fail :damaged }
}

// A run ends where the next part's begins, or else with the last run inside it.
fn find_runs(heights: [u8], parts: [u16], links: [u32], edit runs: [Span]) {
  require parts.size == heights.size, links.size == heights.size + 1

  var last_end = [u32(0); 257]  // by height
  for at, height in reverse heights {
    end = max(replace(edit last_end[Int(height) + 1], 0), links[at + 1])
    last_end[height] = max(last_end[height], end)
    runs[parts[at]] = Span { start: links[at], end }
  }
}

// Returns the strokes that each part's radical is said to have, or its own if it's unsplit.
fn of_radicals(graph: Forest, radical_strokes: [u8]) -> List<u8> {
  var strokes = copy radical_strokes[..graph.whole_count]
  strokes.reserve_exact(graph.runs.size - strokes.size)
  for at, radical in graph.radicals { strokes.grow_to(radical.parts.end, radical_strokes[at]) }
  strokes
}

// Sets each part's stem, which is the last part one level below it, and returns their strokes.
fn find_stems(heights: [u8], parts: [u16], of_radical: [u8], edit stems: [u16]) -> List<u8>
    fails LoadError {
  require parts.size == heights.size, of_radical.size == stems.size

  var below = [no_part; 257], strokes_below = [u8(0); 257]  // by height
  var strokes = List.filled(heights.size, u8(0))
  for at, height in heights {
    node = parts[at]
    total = of_radical[node].checked_add(strokes_below[height]) else fail :damaged
    (stems[node], strokes[at]) = (below[height], total)
    (below[Int(height) + 1], strokes_below[Int(height) + 1]) = (node, total)
  }

  strokes
}

// Returns each part's strokes, and for each tip those of its stem. There are as many links as
// nodes, so if a node has two, another is left with no strokes.
simd fn spread_strokes(graph: Forest, part_links: [u32], part_strokes: [u8]) -> List<u8>
    fails LoadError {
  require part_links.size == part_strokes.size + 1

  var strokes = List.filled(part_links[part_strokes.size], u8(0))
  var block = [u32(0); 512], by_link = [u8(0); 512 + 64], next: Size = 0, latest = u8(0)
  for start in 0..strokes.size by block.size {
    size = min(strokes.size - start, block.size)
    for from in 0..size by 64 {
      for k in 0..64 { by_link[from + k] = latest }
      while next < part_strokes.size and part_links[next] < start + from + 64 {
        latest = part_strokes[next]
        at = Int(part_links[next]) % block.size
        for k in 0..64 { by_link[at + k] = latest }  // The next part overwrites the rest.
        next += 1
      }
    }

    graph.unpack_links(u32(start), u32(size), edit block)
    for k, node in block[..size] {
      if node >= strokes.size { fail :damaged }
      strokes.prefetch(node)  // Stores wait for the cache one at a time, but prefetches overlap.
      strokes[node] = by_link[k]
    }
  }

  if strokes.has(0) { fail :damaged }
  strokes
}

const first_surrogate = u32(nodes.rank_of('\u{d7ff}') + 1)

// Puts the labels together, and checks each one.
simd fn make_labels(lows: [u8], highs: [u8], strokes: [u8]) -> List<Label> fails LoadError {
  require lows.size == 2 * strokes.size, highs.size == strokes.size

  labels = List.filled_by(strokes.size, node => {
    (u32(strokes[node]) << 24) | (u32(highs[node]) << 16) | lows.load_le16(2 * node)
  })

  var last_rank = u32(0), last_side = u32(0), from_surrogates = ~u32(0)
  for label in labels {
    last_rank = max(last_rank, forest.rank_of(label))
    last_side = max(last_side, forest.side_of(label))
    from_surrogates = min(from_surrogates, forest.rank_of(label) -% first_surrogate)
  }

  if last_side >= Side.all.size { fail :damaged }
  if last_rank > group_rank or from_surrogates < 0x800 { fail :damaged }
  labels
}

simd fn add_to_each(edit strokes: [u8], more: u8) fails LoadError {
  var most = u8(0)
  for count in strokes { most = max(most, count) }
  if Int(most) + more > forest.max_strokes { fail :damaged }
  for edit count in strokes { count += more }
}

// Checks that the labels only go down where a list begins.
simd fn check_order(graph: Forest) fails LoadError {
  labels = graph.labels
  var falls = 0
  for node in 1..labels.size { falls += Int(is_after(labels[node - 1], labels[node])) }
  for radical in graph.radicals {
    for list in [radical.parts, radical.tips] {
      if list.size() > 0 {
        falls -= Int(is_after(labels[list.start - 1], labels[list.start]))
      }
    }
  }

  if falls != 0 { fail :damaged }
}

// Groups with the same strokes differ only in their sides, and may be in any order.
inline fn is_after(a: Label, b: Label) -> Bool { a > b | 7 }

// Checks that no character has two nodes. Counting afterward is quicker than testing each one.
simd fn check_names(labels: [Label]) fails LoadError {
  require labels.all(label => forest.rank_of(label) <= group_rank)

  var seen = Ranks()
  for label in labels { seen.add(forest.rank_of(label)) }
  if seen.size() != labels.count(label => forest.is_named(label)) { fail :damaged }
}

// The unsplit pieces are asked for most, so they go in last, at the fronts of the chains.
fn hash_names(labels: [Label], edit buckets: [u16], edit next_in_bucket: [u16]) {
  require labels.size <= forest.max_parts, next_in_bucket.size == labels.size
  require buckets.size <= forest.max_parts

  for node, label in reverse labels {
    if not forest.is_named(label) { continue }
    bucket = forest.bucket_of(forest.rank_of(label), buckets.size)
    next_in_bucket[node] = replace(edit buckets[bucket], u16(node))
  }
}

// Unfolds each radical that's split, to list the pieces inside it.
fn find_holders(graph: Forest) -> List<Holder> fails LoadError {
  split = graph.radicals[graph.whole_count..]
  if split.sum(each => Int(forest.strokes_of(graph.labels[each.node]))) > forest.max_held {
    fail :damaged
  }

  var copies = List<Holder>(), due = List<(u16, Spot)>()
  for radical in graph.whole_count..graph.radicals.size {
    due.push((graph.radicals[radical].node, spots.whole_character))

    // allow(may-not-terminate): each half has fewer strokes than its node
    while due.pop() is some((node, spot)) {
      side = Side.all[forest.side_of(graph.labels[node])]
      for (piece, on) in [(graph.radical_of(node), side), (graph.stems[node], side.opposite())] {
        inner = spots.enter(spot, on)
        copies.push(Holder { piece, radical: u16(radical), spots: u32(1) << inner })
        if piece >= graph.whole_count { due.push((piece, inner)) }
      }
    }
  }

  copies.sort_by_int(each => each.piece)
  var holders = List<Holder>()
  for each in copies {
    if edit holders.last() is some(last)
        and (last.piece, last.radical) == (each.piece, each.radical) {
      last.spots |= each.spots
    } else {
      holders.push(each)
    }
  }

  holders
}
