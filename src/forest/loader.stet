// Reads a forest from the body of a file, which has:
//
//   the numbers of unsplit pieces, radicals, parts and nodes, in LEB128
//   for each radical:  its node, its strokes, and its numbers of parts and tips, in LEB128
//   for each node:     the low 16 bits of its label
//   for each node:     the next 8 bits
//   for each link:     its high 16 bits
//   for each link:     its low 2 bits, four to a byte
//   for each link to a part:  a byte for that part's height, which is 0 if it's unsplit
//
// The lowest bits come first. Strokes are added up as the file is read, and all that a search
// relies on is checked, in case the file was made to pass its checksum.

part proofs/loader

import cursor { Cursor }
import masks
import ../envelope { LoadError }
import ../layout { Side }
import ../ranks { Ranks }
import ../spots { Spot }
import ./forest {
  Forest, Holder, Label, Radical, Span, first_surrogate, unnamed_rank, max_height, no_part,
  spare_links,
}

pub fn load(file: [u8]) -> Forest fails LoadError {
  claim never panics
  claim terminates
  claim if succeeds { result.is_sound() }

  read(envelope.open(file, forest.version)) catch cursor.Error(_) { fail :damaged }
}

fn read(body: [u8]) -> Forest fails LoadError | cursor.Error {
  claim never panics
  claim if succeeds { result.is_sound() }

  var input = cursor.new(body)
  whole_count = input.varint_size()
  radical_count = input.varint_size()
  part_count = input.varint_size()
  node_count = input.varint_size()
  if not whole_count <= radical_count <= part_count <= node_count <= input.remaining()
      or part_count > forest.max_parts
      or node_count > forest.max_nodes {
    fail LoadError.damaged
  }

  (radicals, radical_strokes) =
    read_radicals(edit input, whole_count, radical_count, part_count, node_count)
  label_lows = input.bytes(2 * node_count)
  label_highs = input.bytes(node_count)
  link_highs = input.bytes(2 * node_count)
  link_lows = input.bytes(node_count.ceil_div(4))
  heights = input.bytes(part_count)
  if not input.is_at_end() { fail LoadError.damaged }

  var graph = Forest {
    whole_count,
    labels: [],
    radicals,
    holders: [],
    link_highs: padded(link_highs),
    link_lows: concat([link_lows, [u8(0); spare_links / 2]]),
    stems: List.filled(part_count, 0),
    runs: List.filled(part_count, Span {}),
    buckets: List.filled(part_count / 2 + 1, no_part),
    next_in_bucket: List.filled(part_count, 0),
  }

  strokes = follow_links(edit graph, node_count, heights, radical_strokes)
  graph.labels = make_labels(label_lows, label_highs, strokes)
  check_order(graph)
  check_names(graph.labels)
  hash_names(graph.labels, edit graph.buckets, edit graph.next_in_bucket)
  graph.holders = find_holders(graph)
  graph
}

// Sets each part's stem and run, and returns each node's strokes. A node has more than either of
// its halves, which rules out loops.
fn follow_links(
  edit graph: Forest,
  node_count: Size,
  heights: [u8],
  radical_strokes: [u8],
) -> List<u8> fails LoadError {
  proved require graph.has_shape(node_count), has_padding(graph, node_count)
  proved require heights.size == graph.runs.size, radical_strokes.size == graph.radicals.size
  proved require every count in radical_strokes { count > 0 }
  claim never panics
  claim identical(graph, Forest { ..old graph, runs: graph.runs, stems: graph.stems })
  claim graph.runs.size == old graph.runs.size, graph.stems.size == old graph.stems.size
  claim if succeeds { graph.has_links(node_count) and graph.has_runs(node_count) }
  claim if succeeds {
    result.size == node_count and every count in result { count > 0 }
  }

  claim if succeeds { graph.has_rows(node_count) }
  claim if succeeds {
    every node in graph.whole_count..node_count {
      result[node] == result[graph.radical(node)] + result[graph.stem(node)]
    }
  }

  proof graph.rows_are_apart(node_count)
  parts = find_parts(graph, node_count)
  check_heights(heights, parts.nodes, u16(graph.whole_count))
  find_runs(heights, parts.nodes, parts.links, edit graph.runs)
  of_radical = of_radicals(graph, radical_strokes)
  part_strokes = find_stems(heights, parts.nodes, of_radical, edit graph.stems)
  var strokes = spread_strokes(graph, parts, part_strokes)
  spec spread = strokes
  prove every node in graph.whole_count..node_count {
    0 <= graph.stem(node) < graph.runs.size
      and spread[node]
        == spread[graph.stem(node)] + if node < graph.runs.size { of_radical[node] } else { 0 }
  } by {
    owner_is_last_part(graph, node_count, parts, node)
  }

  add_radicals(graph, radical_strokes, edit strokes)
  proof runs_are_nested(graph, node_count, parts, heights)
  strokes
}

// Checks that each radical has the strokes that it's said to have, and adds them to its tips'.
inline fn add_radicals(graph: Forest, radical_strokes: [u8], edit strokes: [u8]) fails LoadError {
  proved require graph.has_shape(strokes.size),
    graph.has_rows(strokes.size),
    radical_strokes.size == graph.radicals.size
  claim never panics
  claim if succeeds {
    every at, radical in graph.radicals { strokes[radical.node] == radical_strokes[at] }
  }

  claim if succeeds {
    every node, count in strokes {
      count
        == (old strokes)[node]
          + if node < graph.runs.size { 0 } else { radical_strokes[graph.row(node)] }
    }
  }

  for at, radical in graph.radicals {
    spec done = forest.tips_end(graph.radicals, at, graph.runs.size)

    invariant every node, count in strokes {
      count
        == (old strokes)[node]
          + if graph.runs.size <= node < done { radical_strokes[graph.row(node)] } else { 0 }
    }

    if strokes[radical.node] != radical_strokes[at] { fail :damaged }
    add_to_each(edit strokes[radical.tips.start..radical.tips.end], radical_strokes[at])
  }
}

// Returns the radicals and the strokes that each is said to have. Their lists take up all the nodes
// that are split.
fn read_radicals(
  edit input: Cursor,
  whole_count: Size,
  count: Size,
  part_count: Size,
  node_count: Size,
) -> (List<Radical>, List<u8>) fails LoadError | cursor.Error {
  require whole_count <= part_count <= node_count <= forest.max_nodes,
    part_count <= forest.max_parts
  proved require whole_count <= count <= part_count
  claim never panics
  claim if succeeds {
    result.0.size == count
      and forest.are_rows(result.0, whole_count, part_count, node_count)
      and forest.parts_end(result.0, count, whole_count) == part_count
      and forest.tips_end(result.0, count, part_count) == node_count
  }

  claim if succeeds {
    result.1.size == count and every each in result.1 { each > 0 }
  }

  var radicals = List<Radical>(), strokes = List<u8>()
  var parts = Span { end: u32(whole_count) }, tips = Span { end: u32(part_count) }
  radicals.reserve_exact(count)
  for at in 0..count {
    invariant radicals.size == at and forest.are_rows(radicals, whole_count, part_count, node_count)
    invariant parts.end == forest.parts_end(radicals, at, whole_count)
    invariant tips.end == forest.tips_end(radicals, at, part_count)

    node = input.varint_size()
    if node >= part_count or (at < whole_count and node != at) { fail LoadError.damaged }
    if radicals.last() is some(last) and node <= last.node { fail LoadError.damaged }
    strokes.push(u8.of(input.varint_size()) else fail LoadError.damaged)
    parts = span_after(parts, input.varint_size(), u32(part_count))
    tips = span_after(tips, input.varint_size(), u32(node_count))
    radicals.push(Radical { node: u16(node), parts, tips })
  }

  if strokes.has(0) or parts.end != part_count or tips.end != node_count { fail LoadError.damaged }
  (radicals, strokes)
}

fn span_after(last: Span, size: Size, most: u32) -> Span fails LoadError {
  if size > Int(most) - last.end { fail :damaged }
  Span { start: last.end, end: u32(size + last.end) }
}

simd fn padded(bytes: [u8]) -> List<u16> {
  claim result.size == bytes.size / 2 + spare_links
  claim every at in bytes.size / 2..result.size { result[at] == 0xffff }

  var highs = List<u16>()
  highs.reserve_exact(bytes.size / 2 + spare_links)
  for at in 0..bytes.size / 2 { highs.push(bytes.load_le16(2 * at)) }
  highs.grow_by(spare_links, 0xffff)
  highs
}

// The parts in the order of their links. `links` says where those are, and ends with their end.
type Parts { nodes: List<u16>, links: List<u32> }

simd fn find_parts(graph: Forest, node_count: Size) -> Parts fails LoadError {
  proved require has_padding(graph, node_count), graph.runs.size <= forest.max_parts
  claim never panics
  claim if succeeds { result.are_those_of(graph, node_count) }

  part_count = graph.runs.size
  var found = List.filled(part_count, u16(0)), links = List.filled(part_count + 1, u32(0))
  limit = u32(part_count)
  var count: Size = 0, block = [u32(0); 64]
  for start in 0..u32(node_count) by 64 {
    invariant count <= part_count and is_rising(links, count)
    invariant every i in 0..count {
      links[i] < min(start, node_count)
        and found[i] < part_count
        and found[i] == graph.link_at(links[i])
    }

    invariant every link in 0..start {
      graph.link_at(link) >= part_count or is_listed(links, count, link)
    }

    graph.unpack_links(start, 64, edit block)
    var parts = masks.bitmask_x64(k => block[k] < limit)
    spec var done = 0
    while parts != 0 {
      invariant count <= part_count and is_rising(links, count) and 0 <= done <= 64
      invariant every i in 0..count {
        links[i] < min(start + done, node_count)
          and found[i] < part_count
          and found[i] == graph.link_at(links[i])
      }

      invariant every link in 0..start + done {
        graph.link_at(link) >= part_count or is_listed(links, count, link)
      }

      invariant every k in 0..64 { ((parts >> k) & 1 == 1) == (k >= done and block[k] < limit) }

      at = parts.trailing_zeros()
      parts &= parts - 1
      spec done = at + 1
      if count >= found.size { fail :damaged }
      (found[count], links[count]) = (u16(block[at]), start + u32(at))
      count += 1
    }
  }

  links[part_count] = u32(node_count)
  if count != part_count or links[0] != 0 { fail :damaged }
  Parts { nodes: found, links }
}

// Checks that each part stands on the one before it or on something lower, and that just those that
// are unsplit stand on the ground.
simd fn check_heights(heights: [u8], parts: [u16], whole_count: u16) fails LoadError {
  require parts.size == heights.size
  claim if succeeds { are_steps(heights) }
  claim if succeeds {
    every at, height in heights { (height == 0) == (parts[at] < whole_count) }
  }

  var faults = heights.first() else 0
  for at in 1..heights.size {
    faults |= if heights[at] > Int(heights[at - 1]) + 1 { 1 } else { 0 }
  }

  for at, height in heights {
    faults |= if (height > max_height) | ((height == 0) != (parts[at] < whole_count)) {
      1
    } else {
      0
    }
  }

  if faults != 0 { fail :damaged }
}

// A run ends where the next part's begins, or else with the last run inside it.
fn find_runs(heights: [u8], parts: [u16], links: [u32], edit runs: [Span]) {
  require parts.size == heights.size, links.size == heights.size + 1
  proved require are_steps(heights),
    is_rising(links, links.size),
    every node in parts { node < runs.size }
  claim never panics
  claim if parts.all_distinct(node => node) {
    every at, node in parts { is_run(heights, links, at, runs[node]) }
  }

  var last_end = [u32(0); 257]  // by height
  for at, height in reverse heights {
    invariant every level, each in last_end { each == level_end(heights, links, at, level) }

    end = max(replace(edit last_end[Int(height) + 1], 0), links[at + 1])
    last_end[height] = max(last_end[height], end)

    runs[parts[at]] = Span { start: links[at], end }
  }
}

// Returns the strokes that each part's radical is said to have, or its own if it's unsplit.
fn of_radicals(graph: Forest, radical_strokes: [u8]) -> List<u8> {
  proved require graph.has_shape(graph.link_highs.size - spare_links),
    radical_strokes.size == graph.radicals.size
  proved require every count in radical_strokes { count > 0 }
  claim never panics
  claim result.size == graph.runs.size, every count in result { count > 0 }
  claim every at, radical in graph.radicals {
    every node in Int(radical.parts.start)..radical.parts.end {
      result[node] == radical_strokes[at]
    }
  }

  var strokes = copy radical_strokes[..graph.whole_count]
  strokes.reserve_exact(graph.runs.size - strokes.size)
  for at, radical in graph.radicals {
    invariant strokes.size
      == if at == 0 { graph.whole_count } else { graph.radicals[at - 1].parts.end }

    strokes.grow_to(radical.parts.end, radical_strokes[at])
  }

  strokes
}

// Sets each part's stem, which is the last part one level below it, and returns their strokes. An
// unsplit piece has no stem, and gets node 0.
fn find_stems(heights: [u8], parts: [u16], of_radical: [u8], edit stems: [u16]) -> List<u8>
    fails LoadError {
  require parts.size == heights.size, of_radical.size == stems.size
  proved require are_steps(heights), every node in parts { node < stems.size }
  claim never panics
  claim if succeeds { result.size == parts.size }
  claim if succeeds and parts.all_distinct(node => node) {
    every at, node in parts {
      is_stacked(heights, parts, result, at, stems[node], of_radical[node])
    }
  }

  var below = [u16(0); 257], strokes_below = [u8(0); 257]  // by height
  var strokes = List.filled(heights.size, u8(0))
  for at, height in heights {
    invariant at == 0 or every level in 1..heights[at - 1] + 2 {
      i = last_below(heights, at, level)
      i >= 0 and below[level] == parts[i] and strokes_below[level] == strokes[i]
    }

    node = parts[at]
    total = of_radical[node].checked_add(strokes_below[height]) else fail :damaged
    (stems[node], strokes[at]) = (below[height], total)
    (below[Int(height) + 1], strokes_below[Int(height) + 1]) = (node, total)
  }

  strokes
}

// Returns each part's strokes, and for each tip those of its stem. There are as many links as
// nodes, so if a node has two, another is left with no strokes.
simd fn spread_strokes(graph: Forest, parts: Parts, part_strokes: [u8]) -> List<u8>
    fails LoadError {
  spec node_count = graph.link_highs.size - spare_links
  require parts.links.size == part_strokes.size + 1
  proved require graph.has_room(node_count), parts.are_those_of(graph, node_count)
  proved require node_count == 0 or graph.whole_count > 0
  claim never panics
  claim if succeeds { result.size == node_count and graph.has_links(node_count) }
  claim if succeeds {
    every node, count in result {
      count > 0 and count == strokes_on(parts.links, part_strokes, graph.place(node))
    }
  }

  links = parts.links
  var strokes = List.filled(links[part_strokes.size], u8(0))
  var block = [u32(0); 512], by_link = [u8(0); 512 + 64], next: Size = 0, latest = u8(0)
  for start in 0..strokes.size by block.size {
    invariant start % 512 == 0 and next <= part_strokes.size
    invariant next == part_strokes.size or links[next] >= start
    invariant next == 0 or (links[next - 1] < start and latest == part_strokes[next - 1])
    invariant every link in 0..min(start, node_count) { graph.link_at(link) < node_count }
    invariant every each, count in strokes {
      count == 0 or is_spread(graph, links, part_strokes, each, count)
    }

    size = min(strokes.size - start, block.size)
    for from in 0..size by 64 {
      invariant from % 64 == 0 and next <= part_strokes.size
      invariant next == part_strokes.size or links[next] >= start + from
      invariant next == 0 or (links[next - 1] < start + from and latest == part_strokes[next - 1])
      invariant every k in 0..min(from, size) {
        by_link[k] == strokes_on(links, part_strokes, start + k)
      }

      for k in 0..64 { by_link[from + k] = latest }
      while next < part_strokes.size and links[next] < start + from + 64 {
        invariant next <= part_strokes.size
        invariant next == part_strokes.size or links[next] >= start + from
        invariant next == 0
          or (links[next - 1] < start + from + 64 and latest == part_strokes[next - 1])
        invariant every k in 0..min(from + 64, links[next] - start) {
          by_link[k] == strokes_on(links, part_strokes, start + k)
        }

        latest = part_strokes[next]
        at = Int(links[next]) % block.size
        for k in 0..64 { by_link[at + k] = latest }  // The next part overwrites the rest.
        prove every k in at..links[next + 1] - start { owner(links, start + k) == next }
        next += 1
      }
    }

    graph.unpack_links(u32(start), u32(size), edit block)
    for k, node in block[..size] {
      invariant every link in 0..start + k { graph.link_at(link) < node_count }
      invariant every each, count in strokes {
        count == 0 or is_spread(graph, links, part_strokes, each, count)
      }

      if node >= strokes.size { fail :damaged }
      strokes.prefetch(node)  // Stores wait for the cache one at a time, but prefetches overlap.
      strokes[node] = by_link[k]
    }
  }

  if strokes.has(0) { fail :damaged }
  prove every node in 0..node_count {
    any at in 0..node_count { graph.link_at(at) == node }
  } by {
    prove is_spread(graph, links, part_strokes, node, strokes[node])
  }

  proof graph.links_are_apart(node_count)
  strokes
}

// Puts the labels together, and checks each one.
simd fn make_labels(lows: [u8], highs: [u8], strokes: [u8]) -> List<Label> fails LoadError {
  require lows.size == 2 * strokes.size, highs.size == strokes.size
  proved require every count in strokes { count > 0 }
  claim never panics
  claim if succeeds { result.size == strokes.size }
  claim if succeeds {
    every node, label in result { forest.strokes_of(label) == strokes[node] }
  }

  claim if succeeds {
    every label in result { forest.is_label(label) }
  }

  claim if succeeds { result.all(label => forest.rank_of(label) <= unnamed_rank) }

  labels = List.filled_by(strokes.size, node => {
    (u32(strokes[node]) << 24) | (u32(highs[node]) << 16) | lows.load_le16(2 * node)
  })

  var last_rank = u32(0), last_side = u32(0), from_surrogates = ~u32(0)
  for node, label in labels {
    invariant every i in 0..node {
      forest.rank_of(labels[i]) <= last_rank
        and forest.side_of(labels[i]) <= last_side
        and forest.rank_of(labels[i]) -% first_surrogate >= from_surrogates
    }

    last_rank = max(last_rank, forest.rank_of(label))
    last_side = max(last_side, forest.side_of(label))
    from_surrogates = min(from_surrogates, forest.rank_of(label) -% first_surrogate)
  }

  if last_side >= Side.all.size { fail :damaged }
  if last_rank > unnamed_rank or from_surrogates < 0x800 { fail :damaged }
  labels
}

simd fn add_to_each(edit strokes: [u8], more: u8) fails LoadError {
  claim never panics
  claim if succeeds {
    every at, count in strokes { count == (old strokes)[at] + more }
  }

  var most = u8(0)
  for count in strokes { most = max(most, count) }
  if Int(most) + more > forest.max_strokes { fail :damaged }
  for edit count in strokes { count += more }
}

// Checks that the labels only go down where a list begins.
simd fn check_order(graph: Forest) fails LoadError {
  proved require graph.has_shape(graph.labels.size), graph.labels.size == 0 or graph.whole_count > 0
  claim never panics
  claim if succeeds { graph.has_order() }

  labels = graph.labels
  var falls = 0
  for node in 1..labels.size {
    invariant falls == falls_before(labels, node)

    falls += Int(is_fall(labels[node - 1], labels[node]))
  }

  proof no_falls_is_order(labels, 0, graph.whole_count)
  for at, radical in graph.radicals {
    // The falls that are left, apart from those in the lists that are still to come.
    spec inside = falls
      - (
        falls_before(labels, graph.runs.size)
          - falls_before(labels, forest.parts_end(graph.radicals, at, graph.whole_count))
      )
      - (
        falls_before(labels, labels.size)
          - falls_before(labels, forest.tips_end(graph.radicals, at, graph.runs.size))
      )

    invariant inside >= 0, -2 * at <= falls <= labels.size
    invariant inside > 0 or forest.is_in_order(labels, 0, graph.whole_count)
    invariant inside > 0 or every each in graph.radicals[..at] {
      forest.is_in_order(labels, each.parts.start, each.parts.end)
        and forest.is_in_order(labels, each.tips.start, each.tips.end)
    }

    falls -= fall_at_start(labels, radical.parts) + fall_at_start(labels, radical.tips)
    proof no_falls_is_order(labels, radical.parts.start, radical.parts.end)
    proof no_falls_is_order(labels, radical.tips.start, radical.tips.end)
  }

  if falls != 0 { fail :damaged }
}

inline fn fall_at_start(labels: [Label], list: Span) -> Int {
  claim 0 <= result <= 1
  claim if list.start <= list.end <= labels.size {
    result + falls_in(labels, list.start, list.end)
      == falls_before(labels, list.end) - falls_before(labels, list.start)
  }

  Int(list.size() > 0 and is_fall(labels[list.start - 1], labels[list.start]))
}

// Whether two labels are out of order. Their sides don't count, so unnamed nodes with the same
// strokes may be in any order.
inline fn is_fall(a: Label, b: Label) -> Bool {
  claim result == (a / 8 > b / 8)

  a > b | 7
}

// Checks that no character has two nodes. Counting afterward is quicker than testing each one.
simd fn check_names(labels: [Label]) fails LoadError {
  require labels.all(label => forest.rank_of(label) <= unnamed_rank)
  claim never panics
  claim if succeeds { forest.has_no_name_twice(labels) }

  var seen = Ranks()
  for at, label in labels {
    spec named = labels[..at].count(each => forest.is_named(each))

    invariant every i in 0..at { seen.has(forest.rank_of(labels[i])) }
    invariant seen.size() <= named
    invariant seen.size() < named or forest.has_no_name_twice(labels[..at])

    seen.add(forest.rank_of(label))
  }

  if seen.size() != labels.count(label => forest.is_named(label)) { fail :damaged }
}

// The unsplit pieces are asked for most, so they go in last, at the fronts of the chains.
fn hash_names(labels: [Label], edit buckets: [u16], edit next_in_bucket: [u16]) {
  require next_in_bucket.size <= min(labels.size, forest.max_parts)
  require buckets.size <= forest.max_parts
  proved require buckets.size > 0, every each in buckets { each == no_part }
  claim never panics
  claim forest.are_chains(labels, buckets, next_in_bucket, 0)

  for node, label in reverse labels[..next_in_bucket.size] {
    proof unfold forest.bucket_at(labels, buckets.size, node)
    if not forest.is_named(label) { continue }
    bucket = forest.bucket_of(forest.rank_of(label), buckets.size)
    next_in_bucket[node] = replace(edit buckets[bucket], u16(node))
  }
}

// Unfolds each radical that's split, to list the pieces inside it.
fn find_holders(graph: Forest) -> List<Holder> fails LoadError {
  proved require graph.has_graph()
  claim never panics
  claim terminates
  claim if succeeds {
    forest.is_by_piece(result) and graph.holders_are_known(result, graph.radicals.size)
  }

  claim if succeeds {
    every holder in result {
      graph.whole_count <= holder.radical < graph.radicals.size and holder.has_a_spot()
    }
  }

  split = graph.radicals[graph.whole_count..]
  if split.sum(each => Int(forest.strokes_of(graph.labels[each.node]))) > forest.max_held {
    fail :damaged
  }

  var copies = List<Holder>(), due = List<(u16, Spot)>()
  for row in graph.whole_count..graph.radicals.size {
    invariant due.is_empty() and graph.holders_are_known(copies, row)
    invariant every each in copies {
      graph.whole_count <= each.radical < row and each.has_a_spot()
    }

    unfold_radical(graph, u16(row), edit due, edit copies)
  }

  merge(copies)
}

// Adds each copy of a piece that's inside one radical. `due` is an empty stack to work with.
inline fn unfold_radical(
  graph: Forest,
  row: u16,
  edit due: List<(u16, Spot)>,
  edit copies: List<Holder>,
) {
  spec top = graph.radicals.get(row)?.node else 0
  proved require graph.has_graph(), graph.whole_count <= row < graph.radicals.size, due.is_empty()
  claim never panics
  claim terminates
  claim due.is_empty()
  claim (old copies).is_prefix_of(copies),
    every at in old copies.size..copies.size {
      copies[at].radical == row and copies[at].has_a_spot()
    }

  claim every piece: u16 {
    every to: Spot {
      forest.is_held(copies, row, piece, to)
        == (forest.is_held(old copies, row, piece, to) or graph.is_inside(top, 0, piece, to))
    }
  }

  due.push((graph.radicals[row].node, spots.whole_character))
  while due.pop() is some((node, spot)) {
    invariant every each in due { graph.whole_count <= each.0 < graph.runs.size }

    invariant every piece: u16 {
      every to: Spot {
        is_known(graph, row, due, copies, piece, to)
          == (forest.is_held(old copies, row, piece, to) or graph.is_inside(top, 0, piece, to))
      }
    }

    decreases due.sum(each => steps_left(graph, each.0))

    proof graph.halves_are_parts(node)
    side = Side.all[forest.side_of(graph.labels[node])]
    prove every piece: u16 {
      every to: Spot {
        (is_known(graph, row, due, copies, piece, to) or graph.is_inside(node, spot, piece, to))
          == (forest.is_held(old copies, row, piece, to) or graph.is_inside(top, 0, piece, to))
      }
    }

    prove every piece: u16 {
      every to: Spot {
        graph.is_inside(node, spot, piece, to)
          == (graph.has_copy(graph.radical(node), spots.enter(spot, side), piece, to)
            or graph.has_copy(graph.stems[node], spots.enter(spot, side.opposite()), piece, to))
      }
    }

    add_copy(graph, row, graph.radical_of(node), spots.enter(spot, side), edit due, edit copies)
    add_copy(
      graph,
      row,
      graph.stems[node],
      spots.enter(spot, side.opposite()),
      edit due,
      edit copies,
    )
  }
}

inline fn add_copy(
  graph: Forest,
  row: u16,
  node: u16,
  spot: Spot,
  edit due: List<(u16, Spot)>,
  edit copies: List<Holder>,
) {
  claim due == if node >= graph.whole_count { old due + [(node, spot)] } else { old due }
  claim due.sum(each => steps_left(graph, each.0))
    <= (old due).sum(each => steps_left(graph, each.0)) + steps_left(graph, node)
  claim copies == old copies + [Holder { piece: node, radical: row, spots: u32(1) << spot }]
  claim every piece: u16 {
    every to: Spot {
      is_known(graph, row, due, copies, piece, to)
        == (is_known(graph, row, old due, old copies, piece, to)
          or graph.has_copy(node, spot, piece, to))
    }
  }

  prove every to: Spot { (((u32(1) << spot) >> to) & 1 == 1) == (to == spot) }
  copies.push(Holder { piece: node, radical: row, spots: u32(1) << spot })
  if node >= graph.whole_count { due.push((node, spot)) }
}

// Sorts copies by their pieces, and makes one holder of those that are in the same radical.
fn merge(take copies: List<Holder>) -> List<Holder> {
  proved require every each in copies { each.has_a_spot() }
  claim never panics
  claim forest.is_by_piece(result), every holder in result { holder.has_a_spot() }
  claim every holder in result {
    any each in old copies { each.radical == holder.radical }
  }

  claim every row: u16 {
    every piece: u16 {
      every spot: Spot {
        forest.is_held(result, row, piece, spot) == forest.is_held(old copies, row, piece, spot)
      }
    }
  }

  copies.sort_by_int(each => each.piece)
  var holders = List<Holder>()
  for at, each in copies {
    invariant every holder in holders { holder.has_a_spot() }
    invariant forest.is_by_piece(holders), holders.last()?.piece == copies[..at].last()?.piece

    invariant every row: u16 {
      every piece: u16 {
        every spot: Spot {
          forest.is_held(holders, row, piece, spot)
            == forest.is_held(copies[..at], row, piece, spot)
        }
      }
    }

    if edit holders.last() is some(last)
        and (last.piece, last.radical) == (each.piece, each.radical) {
      prove every spot: Spot {
        (((last.spots | each.spots) >> spot) & 1 == 1)
          == ((last.spots >> spot) & 1 == 1 or (each.spots >> spot) & 1 == 1)
      }

      prove last.has_a_spot() and each.has_a_spot()
      last.spots |= each.spots
    } else {
      holders.push(each)
    }
  }

  holders
}
