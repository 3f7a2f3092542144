// What each stage of the loader works out, and why those together make a sound forest.

part of loader

spec fn has_padding(graph: Forest, node_count: Int) -> Bool {
  graph.has_room(node_count)
    and every at in node_count..graph.link_highs.size { graph.link_highs[at] == 0xffff }
}

// Whether these are all the links that lead to parts.
spec fn Parts.are_those_of(self, graph: Forest, node_count: Int) -> Bool {
  @nodes.size == graph.runs.size
    and @links.size == @nodes.size + 1
    and @links[0] == 0
    and @links[@nodes.size] == node_count
    and is_rising(@links, @links.size)
    and (every at, node in @nodes { node < @nodes.size and node == graph.link_at(@links[at]) })
    and every link in 0..node_count {
      graph.link_at(link) >= @nodes.size or is_listed(@links, @nodes.size, link)
    }
}

spec fn is_rising(links: [u32], count: Int) -> Bool {
  count <= links.size and every j in 0..count {
    every i in 0..j { links[i] < links[j] }
  }
}

spec fn is_listed(links: [u32], count: Int, link: Int) -> Bool {
  count <= links.size and any at in 0..count { links[at] == link }
}

// Which part's link is the last one up to this link.
spec fn owner(links: [u32], link: Int) -> Int {
  opaque

  claim if links.size > 0 and links[0] <= link < links[links.size - 1] {
    0 <= result < links.size - 1 and links[result] <= link < links[result + 1]
  }

  (links.find_where(each => each > link) else 0) - 1
}

spec fn strokes_on(links: [u32], part_strokes: [u8], link: Int) -> Int {
  part_strokes.get(owner(links, link)) else 0
}

// Whether a node has the strokes of the last part up to one of its links.
spec fn is_spread(graph: Forest, links: [u32], part_strokes: [u8], node: Int, count: Int) -> Bool {
  any link in 0..graph.link_highs.size - spare_links {
    graph.link_at(link) == node and count == strokes_on(links, part_strokes, link)
  }
}

spec fn are_steps(heights: [u8]) -> Bool {
  heights.first() is none | some(0)
    and every at in 1..heights.size { heights[at] <= heights[at - 1] + 1 }
}

// The first part, from `start` on, that's no higher than a level.
spec fn next_down(heights: [u8], start: Int, level: Int) -> Int {
  opaque

  claim if 0 <= start <= heights.size {
    start <= result <= heights.size
      and (result == heights.size or heights[result] <= level)
      and every at in start..result { heights[at] > level }
  }

  decreases heights.size - start

  if not 0 <= start < heights.size or heights[start] <= level { return start }
  next_down(heights, start + 1, level)
}

// The last part before `end` that's below a level, or -1.
spec fn last_below(heights: [u8], end: Int, level: Int) -> Int {
  opaque

  claim if 0 <= end <= heights.size {
    -1 <= result < end
      and (result == -1 or heights[result] < level)
      and every at in result + 1..end { heights[at] >= level }
  }

  decreases end

  if not 0 < end <= heights.size or heights[end - 1] < level { return end - 1 }
  last_below(heights, end - 1, level)
}

// Where the run of the last part at one level ends, among those from `start` to before a lower one.
spec fn level_end(heights: [u8], links: [u32], start: Int, level: Int) -> Int {
  if heights.get(next_down(heights, start, level)) is some(height) and height == level {
    links.get(next_down(heights, start, level - 1)) else 0
  } else {
    0
  }
}

spec fn run_end(heights: [u8], at: Int) -> Int {
  next_down(heights, at + 1, heights.get(at) else 0)
}

spec fn stem_index(heights: [u8], at: Int) -> Int {
  last_below(heights, at, heights.get(at) else 0)
}

spec fn is_run(heights: [u8], links: [u32], at: Int, run: Span) -> Bool {
  links.get(at) == run.start and links.get(run_end(heights, at)) == run.end
}

// Whether a part stands on the last lower one, and has its strokes as well as its radical's.
spec fn is_stacked(
  heights: [u8],
  parts: [u16],
  strokes: [u8],
  at: Int,
  stem: u16,
  own: Int,
) -> Bool {
  below = stem_index(heights, at)
  0 <= at < min(heights.size, strokes.size)
    and (heights[at] == 0
      or (0 <= below < min(at, parts.size)
        and stem == parts[below]
        and strokes[at] == own + strokes[below]))
}

// Whether the forest's runs and stems are those that the heights describe.
spec fn is_laid_out(graph: Forest, node_count: Int, parts: Parts, heights: [u8]) -> Bool {
  graph.has_links(node_count)
    and parts.are_those_of(graph, node_count)
    and graph.whole_count <= graph.runs.size <= node_count
    and heights.size == graph.runs.size
    and graph.stems.size == graph.runs.size
    and every at, node in parts.nodes {
      (heights[at] == 0) == (node < graph.whole_count)
        and is_run(heights, parts.links, at, graph.runs[node])
        and (heights[at] == 0
          or (stem_index(heights, at) >= 0
            and graph.stems[node] == parts.nodes[stem_index(heights, at)]))
    }
}

// Which part a node is, or for a tip, which part is its stem.
spec fn Parts.index(self, graph: Forest, node: Int) -> Int { owner(@links, graph.place(node)) }

proof fn owner_is_last_part(graph: Forest, node_count: Int, parts: Parts, node: Int) {
  require graph.has_links(node_count), parts.are_those_of(graph, node_count)
  require graph.stems.size == graph.runs.size, 0 <= node < node_count

  spec at = parts.index(graph, node)
  claim 0 <= at < parts.nodes.size, parts.links[at] <= graph.place(node) < parts.links[at + 1]
  claim parts.nodes[at] == if node < graph.runs.size { node } else { graph.stem(node) }
  claim graph.place(parts.nodes[at]) == parts.links[at]
}

// A node is in a part's run if its index is from that part's to before the run's end.
proof fn run_by_index(
  graph: Forest,
  node_count: Int,
  parts: Parts,
  heights: [u8],
  base: Int,
  node: Int,
) {
  require is_laid_out(graph, node_count, parts, heights),
    0 <= base < graph.runs.size,
    0 <= node < node_count

  spec at = parts.index(graph, base)
  claim graph.is_on(node, base) == (at <= parts.index(graph, node) < run_end(heights, at))
}

proof fn stem_comes_first(graph: Forest, node_count: Int, parts: Parts, heights: [u8], node: Int) {
  require is_laid_out(graph, node_count, parts, heights), graph.whole_count <= node < node_count

  spec at = parts.index(graph, node)
  claim 0 <= graph.stem(node) < graph.runs.size, graph.place(graph.stem(node)) < graph.place(node)
  claim parts.index(graph, graph.stem(node))
    == if node < graph.runs.size { stem_index(heights, at) } else { at }

  owner_is_last_part(graph, node_count, parts, node)
}

proof fn run_follows_stems(
  graph: Forest,
  node_count: Int,
  parts: Parts,
  heights: [u8],
  base: Int,
  node: Int,
) {
  require is_laid_out(graph, node_count, parts, heights),
    0 <= base < graph.runs.size,
    0 <= node < node_count
  claim graph.is_on(node, base)
    == (node == base or (node >= graph.whole_count and graph.is_on(graph.stem(node), base)))

  owner_is_last_part(graph, node_count, parts, base)
  owner_is_last_part(graph, node_count, parts, node)
  run_by_index(graph, node_count, parts, heights, base, node)
  if node >= graph.whole_count { stem_comes_first(graph, node_count, parts, heights, node) }
}

proof fn runs_are_nested(graph: Forest, node_count: Int, parts: Parts, heights: [u8]) {
  require is_laid_out(graph, node_count, parts, heights)
  claim graph.has_runs(node_count)

  prove every base, run in graph.runs {
    run.start == graph.place(base) and run.start < run.end <= node_count
  } by {
    owner_is_last_part(graph, node_count, parts, base)
  }

  prove every node in graph.whole_count..node_count {
    0 <= graph.stem(node) < graph.runs.size and graph.place(graph.stem(node)) < graph.place(node)
  } by {
    stem_comes_first(graph, node_count, parts, heights, node)
  }

  prove every base in 0..graph.runs.size {
    every node in 0..graph.runs.size {
      not graph.is_on(node, base) or graph.runs[node].end <= graph.runs[base].end
    }
  } by {
    owner_is_last_part(graph, node_count, parts, base)
    owner_is_last_part(graph, node_count, parts, node)
    prove is_run(heights, parts.links, parts.index(graph, base), graph.runs[base])
  }

  prove every base in 0..graph.runs.size {
    every node in 0..node_count {
      graph.is_on(node, base)
        == (node == base or (node >= graph.whole_count and graph.is_on(graph.stem(node), base)))
    }
  } by {
    run_follows_stems(graph, node_count, parts, heights, base, node)
  }
}

// How many of the labels before `end` are lower than the one before them.
spec fn falls_before(labels: [Label], end: Int) -> Int {
  claim 0 <= result <= max(end, 0)
  decreases end

  if not 1 < end <= labels.size { return 0 }
  falls_before(labels, end - 1) + Int(labels[end - 2] / 8 > labels[end - 1] / 8)
}

// The falls inside a list, apart from the one where it begins.
spec fn falls_in(labels: [Label], start: Int, end: Int) -> Int {
  if start < end { falls_before(labels, end) - falls_before(labels, start + 1) } else { 0 }
}

proof fn no_falls_is_order(labels: [Label], start: Int, end: Int) {
  require 0 <= start <= end <= labels.size
  claim falls_in(labels, start, end) >= 0
  claim if falls_in(labels, start, end) == 0 { forest.is_in_order(labels, start, end) }
  decreases end

  if start + 1 < end { no_falls_is_order(labels, start, end - 1) }
}

// No more than this many pieces are in a node, since each has a stroke.
spec fn steps_left(graph: Forest, node: Int) -> Int {
  claim result >= 0

  max(2 * graph.strokes(node) - 1, 0)
}

// Whether a copy has been listed, or will be when the nodes that are due have been unfolded.
spec fn is_known(
  graph: Forest,
  row: Int,
  due: [(u16, Spot)],
  copies: [Holder],
  piece: Int,
  to: Spot,
) -> Bool {
  forest.is_held(copies, row, piece, to)
    or any each in due { graph.is_inside(each.0, each.1, piece, to) }
}
