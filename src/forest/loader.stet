// Reads a forest from the body of a file, which has:
//
//   the numbers of unsplit pieces, radicals, parts and nodes, in LEB128
//   for each radical:  its node, its strokes, and its numbers of parts and tips, in LEB128
//   for each node:     the low 16 bits of its label
//   for each node:     the next 8 bits
//   for each link:     its high 16 bits
//   for each link:     its low 2 bits, four to a byte
//   for each link to a part:  a byte for that part's height, which is 0 if it's unsplit
//
// The lowest bits come first. Strokes are added up as the file is read, and all that a search
// relies on is checked, in case the file was made to pass its checksum.

import cursor { Cursor }
import masks
import ../envelope { LoadError }
import ../layout { Side }
import ../ranks { Ranks }
import ../spots { Spot }
import ./forest {
  Forest, Holder, Label, Radical, Span, first_surrogate, group_rank, max_height, no_part,
  spare_links,
}

pub fn load(file: [u8]) -> Forest fails LoadError {
  claim never panics
  claim terminates
  claim if succeeds { result.is_sound() }

  read(envelope.open(file, forest.version)) catch cursor.Error(_) { fail :damaged }
}

fn read(body: [u8]) -> Forest fails LoadError | cursor.Error {
  claim never panics
  claim if succeeds { result.is_sound() }

  var input = cursor.new(body)
  whole_count = input.varint_size()
  radical_count = input.varint_size()
  part_count = input.varint_size()
  node_count = input.varint_size()
  if not whole_count <= radical_count <= part_count <= node_count <= input.remaining()
      or part_count > forest.max_parts
      or node_count > forest.max_nodes {
    fail LoadError.damaged
  }

  (radicals, radical_strokes) =
    read_radicals(edit input, whole_count, radical_count, part_count, node_count)
  label_lows = input.bytes(2 * node_count)
  label_highs = input.bytes(node_count)
  link_highs = input.bytes(2 * node_count)
  link_lows = input.bytes(node_count.ceil_div(4))
  heights = input.bytes(part_count)
  if not input.is_at_end() { fail LoadError.damaged }

  var graph = Forest {
    whole_count,
    labels: [],
    radicals,
    holders: [],
    link_highs: padded(link_highs),
    link_lows: concat([link_lows, [u8(0); spare_links / 2]]),
    stems: List.filled(part_count, 0),
    runs: List.filled(part_count, Span {}),
    buckets: List.filled(part_count / 2 + 1, no_part),
    next_in_bucket: List.filled(part_count, no_part),
  }

  strokes = follow_links(edit graph, node_count, heights, radical_strokes)
  graph.labels = make_labels(label_lows, label_highs, strokes)
  check_order(graph)
  check_names(graph.labels)
  hash_names(graph.labels[..part_count], edit graph.buckets, edit graph.next_in_bucket)
  prove graph.has_strokes()
  graph.holders = find_holders(graph)
  graph
}

// Sets each part's stem and run, and returns each node's strokes. A node has more than either of
// its halves, which rules out loops.
fn follow_links(
  edit graph: Forest,
  node_count: Size,
  heights: [u8],
  radical_strokes: [u8],
) -> List<u8> fails LoadError {
  proved require graph.has_shape(node_count), has_padding(graph, node_count)
  proved require heights.size == graph.runs.size, radical_strokes.size == graph.radicals.size
  proved require every count in radical_strokes { count > 0 }
  claim never panics
  claim identical(graph, Forest { ..old graph, runs: graph.runs, stems: graph.stems })
  claim graph.runs.size == old graph.runs.size, graph.stems.size == old graph.stems.size
  claim if succeeds { graph.has_links(node_count) and graph.has_runs(node_count) }
  claim if succeeds {
    result.size == node_count and every count in result { count > 0 }
  }

  claim if succeeds {
    every node, stem in graph.stems {
      stem < graph.runs.size
        and if node < graph.whole_count { stem == 0 } else { result[stem] < result[node] }
    }
  }

  claim if succeeds {
    every radical in graph.radicals {
      every node in Int(radical.parts.start)..radical.parts.end {
        result[node] == result[radical.node] + result[graph.stems[node]]
      }
    }
  }

  parts = find_parts(graph, node_count)
  check_heights(heights, parts.nodes, u16(graph.whole_count))
  find_runs(heights, parts.nodes, parts.links, edit graph.runs)
  of_radical = of_radicals(graph, radical_strokes)
  part_strokes = find_stems(heights, parts.nodes, of_radical, edit graph.stems)
  var strokes = spread_strokes(graph, parts, part_strokes)

  // Every part has a link, so none has two.
  spec spread = strokes
  proof none_is_repeated(parts.nodes)
  prove every at, node in parts.nodes { spread[node] == part_strokes[at] }
  prove every node in parts.nodes {
    graph.stems[node] < graph.runs.size
      and if node < graph.whole_count {
        graph.stems[node] == 0
      } else {
        spread[node] == of_radical[node] + spread[graph.stems[node]]
      }
  }

  prove every node, stem in graph.stems {
    stem < graph.runs.size
      and if node < graph.whole_count {
        stem == 0
      } else {
        spread[node] == of_radical[node] + spread[stem]
      }
  } by {
    prove is_among(parts.nodes, part_strokes, node, spread[node])
  }

  prove every node, run in graph.runs { run.start < run.end <= node_count } by {
    prove is_among(parts.nodes, part_strokes, node, spread[node])
  }

  for at, radical in graph.radicals {
    invariant strokes.size == node_count and every count in strokes { count > 0 }
    invariant every node in 0..graph.runs.size { strokes[node] == spread[node] }
    invariant every i in 0..at { spread[graph.radicals[i].node] == radical_strokes[i] }

    if strokes[radical.node] != radical_strokes[at] { fail LoadError.damaged }
    add_to_each(edit strokes[radical.tips.start..radical.tips.end], radical_strokes[at])
  }

  strokes
}

// Returns the radicals and the strokes that each is said to have. Their lists take up all the nodes
// that are split.
fn read_radicals(
  edit input: Cursor,
  whole_count: Size,
  count: Size,
  part_count: Size,
  node_count: Size,
) -> (List<Radical>, List<u8>) fails LoadError | cursor.Error {
  require whole_count <= part_count <= node_count <= forest.max_nodes,
    part_count <= forest.max_parts
  proved require whole_count <= count <= part_count
  claim never panics
  claim if succeeds {
    result.0.size == count
      and forest.are_rows(result.0, whole_count, part_count, node_count)
      and (result.0.last()?.parts.end else 0) == part_count
      and (result.0.last()?.tips.end else 0) == node_count
  }

  claim if succeeds {
    result.1.size == count and every each in result.1 { each > 0 }
  }

  var radicals = List<Radical>(), strokes = List<u8>()
  var parts = Span { end: u32(whole_count) }, tips = Span { end: u32(part_count) }
  radicals.reserve_exact(count)
  for at in 0..count {
    invariant radicals.size == at and forest.are_rows(radicals, whole_count, part_count, node_count)
    invariant strokes.size == at
    invariant parts.end == (radicals.last()?.parts.end else u32(whole_count))
    invariant tips.end == (radicals.last()?.tips.end else u32(part_count))

    node = input.varint_size()
    if node >= part_count or (at < whole_count and node != at) { fail LoadError.damaged }
    if radicals.last() is some(last) and node <= last.node { fail LoadError.damaged }
    strokes.push(u8.of(input.varint_size()) else fail LoadError.damaged)
    parts = span_after(parts, input.varint_size(), u32(part_count))
    tips = span_after(tips, input.varint_size(), u32(node_count))
    radicals.push(Radical { node: u16(node), parts, tips })
  }

  if strokes.has(0) or parts.end != part_count or tips.end != node_count { fail LoadError.damaged }
  (radicals, strokes)
}

fn span_after(last: Span, size: Size, most: u32) -> Span fails LoadError {
  if size > Int(most) - last.end { fail :damaged }
  Span { start: last.end, end: u32(size + last.end) }
}

simd fn padded(bytes: [u8]) -> List<u16> {
  claim result.size == bytes.size / 2 + spare_links
  claim every at in bytes.size / 2..result.size { result[at] == 0xffff }

  var highs = List<u16>()
  highs.reserve_exact(bytes.size / 2 + spare_links)
  for at in 0..bytes.size / 2 { highs.push(bytes.load_le16(2 * at)) }
  highs.grow_by(spare_links, 0xffff)
  highs
}

// The parts in the order of their links. `links` says where those are, and ends with their end.
type Parts { nodes: List<u16>, links: List<u32> }

spec fn has_padding(graph: Forest, node_count: Int) -> Bool {
  graph.has_room(node_count)
    and every at in node_count..graph.link_highs.size { graph.link_highs[at] == 0xffff }
}

// Whether these are all the links that lead to parts.
spec fn Parts.are_those_of(self, graph: Forest, node_count: Int) -> Bool {
  @nodes.size == graph.runs.size
    and @links.size == @nodes.size + 1
    and @links[0] == 0
    and @links[@nodes.size] == node_count
    and is_rising(@links, @links.size)
    and (every at, node in @nodes { node < @nodes.size and node == graph.link_at(@links[at]) })
    and (every link in 0..node_count {
      graph.link_at(link) >= @nodes.size or is_listed(@links, @nodes.size, link)
    })
}

spec fn is_rising(links: [u32], count: Int) -> Bool {
  count <= links.size and every j in 0..count {
    every i in 0..j { links[i] < links[j] }
  }
}

spec fn is_listed(links: [u32], count: Int, link: Int) -> Bool {
  count <= links.size and any at in 0..count { links[at] == link }
}

simd fn find_parts(graph: Forest, node_count: Size) -> Parts fails LoadError {
  proved require has_padding(graph, node_count), graph.runs.size <= forest.max_parts
  claim never panics
  claim if succeeds { result.are_those_of(graph, node_count) }

  part_count = graph.runs.size
  var found = List.filled(part_count, u16(0)), links = List.filled(part_count + 1, u32(0))
  limit = u32(part_count)
  var count: Size = 0, block = [u32(0); 64]
  for start in 0..u32(node_count) by 64 {
    invariant count <= part_count and is_rising(links, count)
    invariant every i in 0..count {
      links[i] < min(start, node_count)
        and found[i] < part_count
        and found[i] == graph.link_at(links[i])
    }

    invariant every link in 0..start {
      graph.link_at(link) >= part_count or is_listed(links, count, link)
    }

    graph.unpack_links(start, 64, edit block)
    var parts = masks.bitmask_x64(k => block[k] < limit)
    spec var done = 0
    while parts != 0 {
      invariant count <= part_count and is_rising(links, count) and 0 <= done <= 64
      invariant every i in 0..count {
        links[i] < min(start + done, node_count)
          and found[i] < part_count
          and found[i] == graph.link_at(links[i])
      }

      invariant every link in 0..start + done {
        graph.link_at(link) >= part_count or is_listed(links, count, link)
      }

      invariant every k in 0..64 { ((parts >> k) & 1 == 1) == (k >= done and block[k] < limit) }

      at = parts.trailing_zeros()
      parts &= parts - 1
      spec done = at + 1
      if count >= found.size { fail :damaged }
      (found[count], links[count]) = (u16(block[at]), start + u32(at))
      count += 1
    }
  }

  links[part_count] = u32(node_count)
  if count != part_count or links[0] != 0 { fail :damaged }
  Parts { nodes: found, links }
}

// Checks that each part stands on the one before it or on something lower, and that just those that
// are unsplit stand on the ground.
simd fn check_heights(heights: [u8], parts: [u16], whole_count: u16) fails LoadError {
  require parts.size == heights.size
  claim if succeeds { are_steps(heights) }
  claim if succeeds {
    every at, height in heights { (height == 0) == (parts[at] < whole_count) }
  }

  var faults = heights.first() else 0
  for at in 1..heights.size {
    invariant if faults == 0 {
      (heights.first() else 0) == 0 and every i in 1..at { heights[i] <= heights[i - 1] + 1 }
    }

    faults |= if heights[at] > Int(heights[at - 1]) + 1 { 1 } else { 0 }
  }

  for at, height in heights {
    invariant if faults == 0 { are_steps(heights) }
    invariant if faults == 0 {
      every i in 0..at { (heights[i] == 0) == (parts[i] < whole_count) }
    }

    faults |= if (height > max_height) | ((height == 0) != (parts[at] < whole_count)) {
      1
    } else {
      0
    }
  }

  if faults != 0 { fail :damaged }
}

spec fn are_steps(heights: [u8]) -> Bool {
  every at, height in heights {
    height <= if at == 0 { 0 } else { heights[at - 1] + 1 }
  }
}

// A run ends where the next part's begins, or else with the last run inside it.
fn find_runs(heights: [u8], parts: [u16], links: [u32], edit runs: [Span]) {
  require parts.size == heights.size, links.size == heights.size + 1
  proved require is_rising(links, links.size), every node in parts { node < runs.size }
  claim never panics
  claim every node in parts { runs[node].start < runs[node].end <= links[parts.size] }

  var last_end = [u32(0); 257]  // by height
  for at, height in reverse heights {
    invariant every each in last_end { each <= links[parts.size] }
    invariant every i in at..parts.size {
      runs[parts[i]].start < runs[parts[i]].end <= links[parts.size]
    }

    end = max(replace(edit last_end[Int(height) + 1], 0), links[at + 1])
    last_end[height] = max(last_end[height], end)
    runs[parts[at]] = Span { start: links[at], end }
  }
}

// Returns the strokes that each part's radical is said to have, or its own if it's unsplit.
fn of_radicals(graph: Forest, radical_strokes: [u8]) -> List<u8> {
  proved require graph.has_shape(graph.link_highs.size - spare_links),
    radical_strokes.size == graph.radicals.size
  proved require every count in radical_strokes { count > 0 }
  claim never panics
  claim result.size == graph.runs.size, every count in result { count > 0 }
  claim every at, radical in graph.radicals {
    every node in Int(radical.parts.start)..radical.parts.end {
      result[node] == radical_strokes[at]
    }
  }

  var strokes = copy radical_strokes[..graph.whole_count]
  strokes.reserve_exact(graph.runs.size - strokes.size)
  for at, radical in graph.radicals {
    invariant strokes.size
      == if at == 0 { graph.whole_count } else { graph.radicals[at - 1].parts.end }
    invariant every count in strokes { count > 0 }
    invariant every i in 0..at {
      every node in Int(graph.radicals[i].parts.start)..graph.radicals[i].parts.end {
        node < strokes.size and strokes[node] == radical_strokes[i]
      }
    }

    strokes.grow_to(radical.parts.end, radical_strokes[at])
  }

  strokes
}

// Whether a node is one of the parts, and has this many strokes there.
spec fn is_among(parts: [u16], strokes: [u8], node: Int, count: Int) -> Bool {
  any at in 0..min(parts.size, strokes.size) { parts[at] == node and strokes[at] == count }
}

// Sets each part's stem, which is the last part one level below it, and returns their strokes. An
// unsplit piece has no stem, and gets node 0.
fn find_stems(heights: [u8], parts: [u16], of_radical: [u8], edit stems: [u16]) -> List<u8>
    fails LoadError {
  require parts.size == heights.size, of_radical.size == stems.size
  proved require are_steps(heights), every node in parts { node < stems.size }
  claim never panics
  claim if succeeds { result.size == parts.size }
  claim if succeeds and parts.all_distinct(node => node) {
    every at, node in parts {
      if heights[at] == 0 {
        stems[node] == 0
      } else {
        is_among(parts, result, stems[node], result[at] - of_radical[node])
      }
    }
  }

  var below = [u16(0); 257], strokes_below = [u8(0); 257]  // by height
  var strokes = List.filled(heights.size, u8(0))
  for at, height in heights {
    invariant below[0] == 0
    invariant at == 0 or every level in 1..heights[at - 1] + 2 {
      is_among(parts, strokes[..at], below[level], strokes_below[level])
    }

    invariant if parts.all_distinct(each => each) {
      every i in 0..at {
        if heights[i] == 0 {
          stems[parts[i]] == 0
        } else {
          is_among(parts, strokes[..at], stems[parts[i]], strokes[i] - of_radical[parts[i]])
        }
      }
    }

    node = parts[at]
    total = of_radical[node].checked_add(strokes_below[height]) else fail :damaged
    (stems[node], strokes[at]) = (below[height], total)
    (below[Int(height) + 1], strokes_below[Int(height) + 1]) = (node, total)
  }

  strokes
}

// Returns each part's strokes, and for each tip those of its stem. There are as many links as
// nodes, so if a node has two, another is left with no strokes.
simd fn spread_strokes(graph: Forest, parts: Parts, part_strokes: [u8]) -> List<u8>
    fails LoadError {
  spec node_count = graph.link_highs.size - spare_links
  require parts.links.size == part_strokes.size + 1
  proved require graph.has_room(node_count),
    parts.are_those_of(graph, node_count),
    graph.runs.size <= node_count
  claim never panics
  claim if succeeds {
    result.size == node_count and every count in result { count > 0 }
  }

  claim if succeeds {
    every link in 0..node_count { graph.link_at(link) < node_count }
  }

  claim if succeeds {
    every node in 0..graph.runs.size { is_among(parts.nodes, part_strokes, node, result[node]) }
  }

  part_links = parts.links
  var strokes = List.filled(part_links[part_strokes.size], u8(0))
  var block = [u32(0); 512], by_link = [u8(0); 512 + 64], next: Size = 0, latest = u8(0)
  for start in 0..strokes.size by block.size {
    invariant start % 512 == 0 and next <= part_strokes.size
    invariant next == part_strokes.size or part_links[next] >= start
    invariant next == 0 or part_links[next - 1] < start
    invariant every link in 0..min(start, node_count) { graph.link_at(link) < node_count }
    invariant every each in 0..graph.runs.size {
      strokes[each] == 0 or is_among(parts.nodes, part_strokes, each, strokes[each])
    }

    size = min(strokes.size - start, block.size)
    for from in 0..size by 64 {
      invariant from % 64 == 0 and next <= part_strokes.size
      invariant next == part_strokes.size or part_links[next] >= start + from
      invariant next == 0 or part_links[next - 1] < start + from
      invariant every i in 0..next {
        part_links[i] < start or by_link[part_links[i] - start] == part_strokes[i]
      }

      for k in 0..64 { by_link[from + k] = latest }
      while next < part_strokes.size and part_links[next] < start + from + 64 {
        invariant next <= part_strokes.size
        invariant next == part_strokes.size or part_links[next] >= start + from
        invariant next == 0 or part_links[next - 1] < start + from + 64
        invariant every i in 0..next {
          part_links[i] < start or by_link[part_links[i] - start] == part_strokes[i]
        }

        latest = part_strokes[next]
        at = Int(part_links[next]) % block.size
        for k in 0..64 { by_link[at + k] = latest }  // The next part overwrites the rest.
        next += 1
      }
    }

    graph.unpack_links(u32(start), u32(size), edit block)
    prove every k in 0..size {
      block[k] >= graph.runs.size or is_among(parts.nodes, part_strokes, block[k], by_link[k])
    } by {
      prove block[k] >= graph.runs.size or is_listed(part_links, part_strokes.size, start + k)
    }

    for k, node in block[..size] {
      invariant every link in 0..start + k { graph.link_at(link) < node_count }
      invariant every each in 0..graph.runs.size {
        strokes[each] == 0 or is_among(parts.nodes, part_strokes, each, strokes[each])
      }

      if node >= strokes.size { fail :damaged }
      strokes.prefetch(node)  // Stores wait for the cache one at a time, but prefetches overlap.
      strokes[node] = by_link[k]
    }
  }

  if strokes.has(0) { fail :damaged }
  strokes
}

// A list of n parts that has each of them has none twice.
proof fn none_is_repeated(parts: [u16]) {
  require every node in 0..parts.size {
    any each in parts { each == node }
  }

  claim parts.all_distinct(node => node)

  pigeonhole_in_range(range_list(0, parts.size), node => place_of(parts, node), 0, parts.size)
  prove every at in 0..parts.size { place_of(parts, parts[at]) == at }
}

spec fn place_of(parts: [u16], node: Int) -> Int {
  claim if any each in parts { each == node } { 0 <= result < parts.size and parts[result] == node }

  parts.find_where(each => each == node) else 0
}

// Puts the labels together, and checks each one.
simd fn make_labels(lows: [u8], highs: [u8], strokes: [u8]) -> List<Label> fails LoadError {
  require lows.size == 2 * strokes.size, highs.size == strokes.size
  proved require every count in strokes { count > 0 }
  claim never panics
  claim if succeeds { result.size == strokes.size }
  claim if succeeds {
    every node, label in result { forest.strokes_of(label) == strokes[node] }
  }

  claim if succeeds {
    every label in result { forest.is_label(label) }
  }

  claim if succeeds { result.all(label => forest.rank_of(label) <= group_rank) }

  labels = List.filled_by(strokes.size, node => {
    (u32(strokes[node]) << 24) | (u32(highs[node]) << 16) | lows.load_le16(2 * node)
  })

  var last_rank = u32(0), last_side = u32(0), from_surrogates = ~u32(0)
  for node, label in labels {
    invariant every i in 0..node {
      forest.rank_of(labels[i]) <= last_rank
        and forest.side_of(labels[i]) <= last_side
        and forest.rank_of(labels[i]) -% first_surrogate >= from_surrogates
    }

    last_rank = max(last_rank, forest.rank_of(label))
    last_side = max(last_side, forest.side_of(label))
    from_surrogates = min(from_surrogates, forest.rank_of(label) -% first_surrogate)
  }

  if last_side >= Side.all.size { fail :damaged }
  if last_rank > group_rank or from_surrogates < 0x800 { fail :damaged }
  labels
}

simd fn add_to_each(edit strokes: [u8], more: u8) fails LoadError {
  claim never panics
  claim if succeeds {
    every at, count in strokes { count == (old strokes)[at] + more }
  }

  var most = u8(0)
  for count in strokes { most = max(most, count) }
  if Int(most) + more > forest.max_strokes { fail :damaged }
  for edit count in strokes { count += more }
}

// Checks that the labels only go down where a list begins.
simd fn check_order(graph: Forest) fails LoadError {
  proved require graph.has_shape(graph.labels.size), graph.labels.size == 0 or graph.whole_count > 0
  claim never panics

  labels = graph.labels
  var falls = 0
  for node in 1..labels.size { falls += Int(is_after(labels[node - 1], labels[node])) }
  for radical in graph.radicals {
    for list in [radical.parts, radical.tips] {
      if list.size() > 0 {
        falls -= Int(is_after(labels[list.start - 1], labels[list.start]))
      }
    }
  }

  if falls != 0 { fail :damaged }
}

// Groups with the same strokes differ only in their sides, and may be in any order.
inline fn is_after(a: Label, b: Label) -> Bool { a > b | 7 }

// Checks that no character has two nodes. Counting afterward is quicker than testing each one.
simd fn check_names(labels: [Label]) fails LoadError {
  require labels.all(label => forest.rank_of(label) <= group_rank)
  claim never panics
  claim if succeeds { forest.has_no_name_twice(labels) }

  var seen = Ranks()
  for at, label in labels {
    spec named = labels[..at].count(each => forest.is_named(each))

    invariant every i in 0..at { seen.has(forest.rank_of(labels[i])) }
    invariant seen.size() <= named
    invariant seen.size() < named or forest.has_no_name_twice(labels[..at])

    seen.add(forest.rank_of(label))
  }

  if seen.size() != labels.count(label => forest.is_named(label)) { fail :damaged }
}

// The unsplit pieces are asked for most, so they go in last, at the fronts of the chains.
fn hash_names(labels: [Label], edit buckets: [u16], edit next_in_bucket: [u16]) {
  require labels.size <= forest.max_parts, next_in_bucket.size == labels.size
  require buckets.size <= forest.max_parts
  proved require buckets.size > 0,
    every each in buckets { each == no_part },
    every each in next_in_bucket { each == no_part }
  claim never panics
  claim forest.are_chains(buckets, next_in_bucket)

  for node, label in reverse labels {
    invariant forest.are_chains(buckets, next_in_bucket)
    invariant every each in buckets { each >= node }

    if not forest.is_named(label) { continue }
    bucket = forest.bucket_of(forest.rank_of(label), buckets.size)
    next_in_bucket[node] = replace(edit buckets[bucket], u16(node))
  }
}

// Unfolds each radical that's split, to list the pieces inside it.
fn find_holders(graph: Forest) -> List<Holder> fails LoadError {
  proved require graph.has_graph()
  claim never panics
  claim terminates
  claim if succeeds {
    every holder in result { holder.radical < graph.radicals.size }
  }

  split = graph.radicals[graph.whole_count..]
  if split.sum(each => Int(forest.strokes_of(graph.labels[each.node]))) > forest.max_held {
    fail :damaged
  }

  var copies = List<Holder>(), due = List<(u16, Spot)>()
  for radical in graph.whole_count..graph.radicals.size {
    invariant due.is_empty() and every each in copies { each.radical < graph.radicals.size }

    due.push((graph.radicals[radical].node, spots.whole_character))
    while due.pop() is some((node, spot)) {
      invariant every each in due { graph.whole_count <= each.0 < graph.runs.size }
      invariant every each in copies { each.radical < graph.radicals.size }
      decreases due.sum(each => steps_left(graph, each.0))

      side = Side.all[forest.side_of(graph.labels[node])]
      halves = [(graph.radical_of(node), side), (graph.stems[node], side.opposite())]
      spec rest = due.sum(each => steps_left(graph, each.0))
      for at, (piece, on) in halves {
        invariant due.sum(each => steps_left(graph, each.0))
          <= rest
            + (if at > 0 { steps_left(graph, halves[0].0) } else { 0 })
            + (if at > 1 { steps_left(graph, halves[1].0) } else { 0 })

        inner = spots.enter(spot, on)
        copies.push(Holder { piece, radical: u16(radical), spots: u32(1) << inner })
        if piece >= graph.whole_count { due.push((piece, inner)) }
      }
    }
  }

  copies.sort_by_int(each => each.piece)
  var holders = List<Holder>()
  for each in copies {
    invariant every holder in holders { holder.radical < graph.radicals.size }

    if edit holders.last() is some(last)
        and (last.piece, last.radical) == (each.piece, each.radical) {
      last.spots |= each.spots
    } else {
      holders.push(each)
    }
  }

  holders
}

// No more than this many pieces are in a node, since each has a stroke.
spec fn steps_left(graph: Forest, node: Int) -> Int {
  claim result >= 0

  max(2 * graph.strokes(node) - 1, 0)
}
