// Why a search for one piece finds just the nodes that have it in position.

part of one_piece

spec fn has_bit(bits: u32, bit: Int) -> Bool { 0 <= bit < 32 and (bits >> bit) & 1 == 1 }

// The tables, read as functions of one copy.
fn Rule.progress(self, spot: Spot) -> Int {
  if @gives(spot, 3) { 3 } else if @gives(spot, 2) { 2 } else { Int(@gives(spot, 1)) }
}

fn Rule.gives(self, spot: Spot, progress: Progress) -> Bool {
  (@spots_with[progress] >> spot) & 1 == 1
}

fn Steps.step(self, progress: Progress, side: Side) -> Int {
  @next[u8(1) << progress][Int(side)].trailing_zeros()
}

// Whether a rule's tables say what `spots` does, for one spot and one side.
fn Rule.is_right_at(self, position: Position, spot: Spot, side: Side) -> Bool {
  progress = u8(@progress(spot))
  (@spots_with[0] | @spots_with[1] | @spots_with[2] | @spots_with[3]) < 1 << spots.spot_count
    and Int(@gives(spot, 0)) + Int(@gives(spot, 1)) + Int(@gives(spot, 2)) + Int(@gives(spot, 3))
      == 1
    and spots.fits(spot, position) == (progress == 3)
    and @in_radical.step(progress, side) == @progress(spots.within(spots.enter(0, side), spot))
    and @in_stem.step(progress, side)
      == @progress(spots.within(spots.enter(0, side.opposite()), spot))
}

// Whether each copy takes its own step, whatever others there are.
fn Steps.is_bitwise_at(self, copies: Copies, side: Side) -> Bool {
  after = @alone(copies & 1, side)
    | @alone(copies & 2, side)
    | @alone(copies & 4, side)
    | @alone(copies & 8, side)
  @next[copies][Int(side)] == after
    and ((@finishing[copies] >> Int(side)) & 1 == 1) == (after >= in_position)
    and every before in 0..4 { @next[u8(1) << before][Int(side)] is 1 | 2 | 4 | 8 }
}

fn Steps.alone(self, bit: Copies, side: Side) -> Copies {
  if bit == 0 { 0 } else { @next[bit][Int(side)] }
}

// The quick tables for positions agree with `spots.enter` and `spots.fits`.
pub proof fn rules_are_right(position: Position, spot: Spot, side: Side) {
  spec rule = rules[Int(position)]
  claim rule.is_right_at(position, spot, side)

  prove Int(rule.gives(spot, 0))
      + Int(rule.gives(spot, 1))
      + Int(rule.gives(spot, 2))
      + Int(rule.gives(spot, 3))
    == 1

  prove spots.fits(spot, position) == (rule.progress(spot) == 3)
  prove rule.in_radical.step(u8(rule.progress(spot)), side)
    == rule.progress(spots.within(spots.enter(0, side), spot))

  prove rule.in_stem.step(u8(rule.progress(spot)), side)
    == rule.progress(spots.within(spots.enter(0, side.opposite()), spot))
}

pub proof fn rules_are_bitwise(position: Position, copies: Copies, side: Side) {
  claim rules[Int(position)].in_radical.is_bitwise_at(copies, side) by { cases position, copies }
  claim rules[Int(position)].in_stem.is_bitwise_at(copies, side) by { cases position, copies }
}

spec data Goal { piece: Int, position: Position }

spec fn Goal.progress(self, spot: Spot) -> Int {
  opaque

  claim 0 <= result < 4

  rules[Int(@position)].progress(spot)
}

spec fn Goal.step(self, is_radical: Bool, progress: Int, side: Side) -> Int {
  opaque

  rule = rules[Int(@position)]
  if not 0 <= progress < 4 { return -1 }
  if is_radical {
    rule.in_radical.step(u8(progress), side)
  } else {
    rule.in_stem.step(u8(progress), side)
  }
}

// Whether these are the steps of a goal's rule.
spec fn Goal.has_steps(self, is_radical: Bool, steps: Steps) -> Bool {
  opaque

  rule = rules[Int(@position)]
  steps == if is_radical { rule.in_radical } else { rule.in_stem }
}

proof fn Goal.takes_steps(self, is_radical: Bool, steps: Steps, copies: Copies, side: Side) {
  require @has_steps(is_radical, steps)

  spec after = steps.next[copies][Int(side)]
  claim has_bit(steps.finishing[copies], Int(side)) == has_bit(after, 3)
  claim every progress in 0..4 {
    has_bit(after, progress) == any before in 0..4 {
      has_bit(copies, before) and @step(is_radical, before, side) == progress
    }
  }

  rules_are_bitwise(@position, copies, side)
  unfold @has_steps(is_radical, steps)
  prove steps.is_bitwise_at(copies, side)
  prove Side.all[Int(side)] == side
  prove every before in 0..4 {
    @step(is_radical, before, side) == steps.step(u8(before), side)
  } by {
    unfold @step(is_radical, before, side)
  }
}

proof fn Goal.follows_spots(self, spot: Spot, side: Side) {
  claim spots.fits(spot, @position) == (@progress(spot) == 3)
  claim @step(true, @progress(spot), side) == @progress(spots.within(spots.enter(0, side), spot))
  claim @step(false, @progress(spot), side)
    == @progress(spots.within(spots.enter(0, side.opposite()), spot))

  rules_are_right(@position, spot, side)
}

proof fn Goal.reads_spots(self, some_spots: u32, progress: Int) {
  require 0 <= progress < 4

  spec rule = rules[Int(@position)]
  claim has_bit(rule.copies_in(some_spots), progress)
    == any spot: Spot { has_bit(some_spots, spot) and @progress(spot) == progress }

  prove every spot: Spot {
    has_bit(rule.spots_with[progress], spot) == (@progress(spot) == progress)
  } by {
    rules_are_right(@position, spot, :left)
  }

  bits_meet(rule.spots_with[progress], some_spots)
}

proof fn bits_meet(a: u32, b: u32) {
  require a < 1 << spots.spot_count
  claim (a & b != 0) == any spot: Spot { has_bit(a, spot) and has_bit(b, spot) }
}

// Whether a node has a copy of the piece with this progress.
spec fn Goal.is_in(self, graph: Forest, node: Int, progress: Int) -> Bool {
  opaque

  claim not result or 0 <= progress < 4

  any spot: Spot {
    graph.has_copy(node, 0, @piece, spot) and @progress(spot) == progress
  }
}

spec fn Goal.are_in(self, graph: Forest, node: Int, copies: Copies) -> Bool {
  every progress in 0..4 {
    not has_bit(copies, progress) or @is_in(graph, node, progress)
  }
}

spec fn Goal.comes_from(self, graph: Forest, is_radical: Bool, node: Int, progress: Int) -> Bool {
  half = if is_radical { graph.radical(node) } else { graph.stem(node) }
  graph.is_split(node) and any before in 0..4 {
    @is_in(graph, half, before) and @step(is_radical, before, graph.side(node)) == progress
  }
}

proof fn Goal.in_a_half(self, graph: Forest, is_radical: Bool, node: Int, progress: Int) {
  require graph.is_split(node)

  spec half = if is_radical { graph.radical(node) } else { graph.stem(node) }
  spec from =
    spots.enter(0, if is_radical { graph.side(node) } else { graph.side(node).opposite() })
  claim @comes_from(graph, is_radical, node, progress) == any spot: Spot {
    graph.has_copy(half, from, @piece, spot) and @progress(spot) == progress
  }

  graph.copies_move(half, from, @piece)
  prove every spot: Spot { forest.moved(from, spot) == spots.within(from, spot) } by {
    unfold forest.moved(from, spot)
  }

  prove every spot: Spot {
    if graph.has_copy(half, 0, @piece, spot) { @is_in(graph, half, @progress(spot)) }
  } by {
    unfold @is_in(graph, half, @progress(spot))
  }

  prove every spot: Spot {
    @step(is_radical, @progress(spot), graph.side(node)) == @progress(spots.within(from, spot))
  } by {
    @follows_spots(spot, graph.side(node))
  }

  prove every before in 0..4 {
    @is_in(graph, half, before) == any spot: Spot {
      graph.has_copy(half, 0, @piece, spot) and @progress(spot) == before
    }
  } by {
    unfold @is_in(graph, half, before)
  }

  // Each copy in the half is one that it has by itself, moved to where the half is.
  prove every spot: Spot {
    if graph.has_copy(half, 0, @piece, spot) and @progress(spots.within(from, spot)) == progress {
      @comes_from(graph, is_radical, node, progress)
    }
  }

  prove every to: Spot {
    if graph.has_copy(half, from, @piece, to) {
      any spot: Spot {
        graph.has_copy(half, 0, @piece, spot) and to == spots.within(from, spot)
      }
    }
  }

  prove every to: Spot {
    if graph.has_copy(half, from, @piece, to) and @progress(to) == progress {
      @comes_from(graph, is_radical, node, progress)
    }
  }
}

proof fn Goal.in_halves(self, graph: Forest, node: Int, progress: Int) {
  claim @is_in(graph, node, progress)
    == ((node == @piece and progress == @progress(0))
      or @comes_from(graph, true, node, progress)
      or @comes_from(graph, false, node, progress))

  unfold @is_in(graph, node, progress)
  if graph.is_split(node) {
    @in_a_half(graph, true, node, progress)
    @in_a_half(graph, false, node, progress)
  }
}

// The steps only make copies that are really there.
proof fn Goal.steps_are_real(
  self,
  graph: Forest,
  is_radical: Bool,
  steps: Steps,
  copies: Copies,
  node: Int,
) {
  require @has_steps(is_radical, steps), graph.is_split(node)
  require @are_in(graph, if is_radical { graph.radical(node) } else { graph.stem(node) }, copies)
  claim @are_in(graph, node, steps.next[copies][Int(graph.side(node))])

  @takes_steps(is_radical, steps, copies, graph.side(node))
  prove every progress in 0..4 {
    not has_bit(steps.next[copies][Int(graph.side(node))], progress)
      or @is_in(graph, node, progress)
  } by {
    @in_halves(graph, node, progress)
  }
}

// Whether the search is after just the nodes that have the piece in position.
spec fn Goal.is_set(self, graph: Forest, found: Best) -> Bool {
  graph.has_graph() and found.is_valid() and every node in 0..graph.labels.size {
    not @is_in(graph, node, 3) or found.may_take(graph.label(node))
  }
}

proof fn Goal.is_the_request(self, graph: Forest, node: Int) {
  claim @is_in(graph, node, 3) == graph.has_piece(node, 0, @piece, @position)

  prove every spot: Spot { spots.fits(spot, @position) == (@progress(spot) == 3) } by {
    @follows_spots(spot, :left)
  }
}

// If any position will do, what's built on a match is one too.
proof fn Goal.is_kept(self, graph: Forest, base: Int, node: Int) {
  require graph.has_graph(), @position == :anywhere, @is_in(graph, base, 3)
  require 0 <= node < graph.labels.size, graph.is_on(node, base)
  claim @is_in(graph, node, 3)
  decreases graph.place(node)

  if node != base {
    graph.halves_are_parts(node)
    @is_kept(graph, base, graph.stem(node))
    @in_halves(graph, node, 3)
  }
}

proof fn Goal.is_everywhere(self, side: Side) {
  require @position == :anywhere
  claim @progress(0) == 3, @step(true, 3, side) == 3, @step(false, 3, side) == 3

  @follows_spots(0, side)
}

// What a copy in one node has become, in another that's built on it.
spec fn Goal.carried(self, graph: Forest, base: Int, progress: Int, node: Int) -> Int {
  decreases graph.strokes(node)

  if node == base or not graph.is_split(node) { return progress }
  @step(false, @carried(graph, base, progress, graph.stem(node)), graph.side(node))
}

// Whether everything that one copy puts in position has been offered.
spec fn Goal.is_done(self, graph: Forest, found: Best, base: Int, progress: Int) -> Bool {
  every node in 0..graph.labels.size {
    if (node == base or graph.is_on(node, base)) and @carried(graph, base, progress, node) == 3 {
      found.covers(graph.label(node))
    }
  }
}

// Whether that's so for some copies in a radical, and each node that has that radical in a list.
spec fn Goal.is_list_done(
  self,
  graph: Forest,
  found: Best,
  start: Int,
  end: Int,
  copies: Copies,
) -> Bool {
  every base in start..end {
    every before in 0..4 {
      if has_bit(copies, before) {
        @is_done(graph, found, base, @step(true, before, graph.side(base)))
      }
    }
  }
}

spec fn Goal.is_radical_done(
  self,
  graph: Forest,
  found: Best,
  radical: Radical,
  copies: Copies,
) -> Bool {
  @is_list_done(graph, found, radical.parts.start, radical.parts.end, copies)
    and @is_list_done(graph, found, radical.tips.start, radical.tips.end, copies)
}

spec fn Goal.begins_at(self, graph: Forest, base: Int, progress: Int) -> Bool {
  (base == @piece and progress == @progress(0)) or @comes_from(graph, true, base, progress)
}

// Each copy is one of a node's stems, or is in one of their radicals.
proof fn Goal.has_a_source(self, graph: Forest, node: Int, progress: Int) {
  require graph.has_graph(), 0 <= node < graph.labels.size, @is_in(graph, node, progress)
  claim any base in 0..graph.labels.size {
    any first in 0..4 {
      (node == base or graph.is_on(node, base))
        and @begins_at(graph, base, first)
        and @carried(graph, base, first, node) == progress
    }
  }

  decreases graph.strokes(node)

  @in_halves(graph, node, progress)
  graph.halves_are_parts(node)
  if not @begins_at(graph, node, progress) {
    stem = graph.stem(node)
    before = range_list(0, 4).first_where(
      each => @is_in(graph, stem, each) and @step(false, each, graph.side(node)) == progress
    ) else 0
    prove every each in 0..4 { range_list(0, 4)[each] == each }
    @has_a_source(graph, stem, before)
    prove every base in 0..graph.labels.size {
      every first in 0..4 {
        if stem == base or graph.is_on(stem, base) {
          graph.is_on(node, base)
            and @carried(graph, base, first, node)
              == @step(false, @carried(graph, base, first, stem), graph.side(node))
        }
      }
    }
  }
}

// A radical that has the piece is the piece, or one of its holders says where it is.
proof fn Goal.is_finished(self, graph: Forest, found: Best, piece: u16, node: Int) {
  spec rule = rules[Int(@position)]

  require graph.is_sound(), piece == @piece, @is_done(graph, found, piece, @progress(0))
  require every each in graph.radicals {
    each.node != piece or @is_radical_done(graph, found, each, rule.copies_in(1))
  }

  require every holder in graph.holders {
    holder.piece != piece
      or @is_radical_done(
        graph,
        found,
        graph.radicals[holder.radical],
        rule.copies_in(holder.spots),
      )
  }

  require 0 <= node < graph.labels.size, @is_in(graph, node, 3)

  claim found.covers(graph.label(node))

  @has_a_source(graph, node, 3)
  prove every base in 0..graph.labels.size {
    every spot: Spot {
      if graph.is_split(base) and graph.has_copy(graph.radical(base), 0, piece, spot) {
        @is_done(graph, found, base, @step(true, @progress(spot), graph.side(base)))
      }
    }
  } by {
    graph.halves_are_parts(base)
    if graph.radical(base) == piece and spot == 0 {
      @reads_spots(1, @progress(spot))
    } else if graph.holders.first_where(each => each.says(graph.row(base), piece, spot))
        is some(holder) {
      @reads_spots(holder.spots, @progress(spot))
    } else {
      prove forest.is_held(graph.holders, graph.row(base), piece, spot)
    }
  }
}

proof fn Goal.holder_is_real(self, graph: Forest, holder: Holder) {
  require graph.is_sound(), graph.holders.has(holder), holder.piece == @piece

  spec node = graph.radicals[holder.radical].node
  spec copies = rules[Int(@position)].copies_in(holder.spots)
  claim @are_in(graph, node, copies), @position != :anywhere or has_bit(copies, 3)

  prove every spot: Spot {
    if has_bit(holder.spots, spot) { graph.has_copy(node, 0, @piece, spot) }
  } by {
    prove forest.is_held(graph.holders, holder.radical, holder.piece, spot)
  }

  prove every progress in 0..4 {
    not has_bit(copies, progress) or @is_in(graph, node, progress)
  } by {
    @reads_spots(holder.spots, progress)
  }
}

proof fn Goal.is_itself(self, graph: Forest) {
  spec copies = rules[Int(@position)].copies_in(1)
  claim @are_in(graph, @piece, copies), has_bit(copies, @progress(0))

  prove every progress in 0..4 { has_bit(copies, progress) == (progress == @progress(0)) }
}

// Whether a list is of whole runs and lone parts, so that each tip follows the link before its own.
spec fn is_listing(graph: Forest, nodes: [u32], count: Int) -> Bool {
  count <= nodes.size and every at in 0..count {
    nodes[at] < graph.labels.size
      and (nodes[at] < graph.runs.size
        or (at > 0 and graph.place(nodes[at]) == graph.place(nodes[at - 1]) + 1))
  }
}

// Whether a part's run is in a list, at some index.
spec fn has_run(graph: Forest, nodes: [u32], count: Int, at: Int, base: Int) -> Bool {
  run = graph.runs.get(base) else return false
  0 <= at
    and at + run.end - run.start <= count <= nodes.size
    and every i in at..at + run.end - run.start { nodes[i] == graph.link_at(run.start + i - at) }
}

// Where a run begins in a list of those from `first` on.
spec fn offset(graph: Forest, first: Int, base: Int) -> Int {
  claim result >= 0
  decreases base

  if not 0 <= first < base <= graph.runs.size { return 0 }
  offset(graph, first, base - 1) + max(graph.runs[base - 1].size(), 0)
}

proof fn offsets_rise(graph: Forest, first: Int, end: Int) {
  require graph.has_graph(), 0 <= first <= end <= graph.runs.size
  claim offset(graph, first, end) == graph.runs[first..end].sum(run => run.size())
  claim offset(graph, first, end) <= (end - first) * forest.max_nodes
  claim every base in first..end + 1 { offset(graph, first, base) <= offset(graph, first, end) }
  decreases end

  if first < end { offsets_rise(graph, first, end - 1) }
}

// The index of the last part in a list, up to and including one index.
spec fn last_part(graph: Forest, nodes: [u32], at: Int) -> Int {
  claim if 0 <= at < nodes.size {
    -1 <= result <= at
      and (result < 0 or nodes[result] < graph.runs.size)
      and every i in result + 1..at + 1 { nodes[i] >= graph.runs.size }
  }

  decreases at

  if not 0 <= at < nodes.size or nodes[at] < graph.runs.size {
    at
  } else {
    last_part(graph, nodes, at - 1)
  }
}

proof fn tip_follows_stem(graph: Forest, nodes: [u32], count: Int, at: Int) {
  require graph.has_graph(), is_listing(graph, nodes, count), 0 <= at < count

  spec last = last_part(graph, nodes, at)
  claim last >= 0, graph.last_part(graph.place(nodes[at])) == graph.place(nodes[last])
  claim graph.place(nodes[at]) - graph.place(nodes[last]) == at - last
  claim last == at or graph.stem(nodes[at]) == nodes[last]

  decreases at

  if nodes[at] >= graph.runs.size { tip_follows_stem(graph, nodes, count, at - 1) }
}

// Whether a copy is owed to the node at an index, as it had it at first or its stem is owed one.
spec fn Goal.is_owed(
  self,
  graph: Forest,
  nodes: [u32],
  copies: [Copies],
  at: Int,
  progress: Int,
) -> Bool {
  opaque

  decreases at

  node = nodes.get(at) else return false
  below = at - (graph.place(node) - graph.place(graph.stem(node)))
  has_bit(copies.get(node) else 0, progress)
    or (graph.is_split(node)
      and 0 <= below < at
      and nodes[below] == graph.stem(node)
      and any before in 0..4 {
        @is_owed(graph, nodes, copies, below, before)
          and @step(false, before, graph.side(node)) == progress
      })
}

spec fn Goal.is_paid(
  self,
  graph: Forest,
  nodes: [u32],
  copies: [Copies],
  at: Int,
  here: Copies,
) -> Bool {
  every progress in 0..4 {
    has_bit(here, progress) or not @is_owed(graph, nodes, copies, at, progress)
  }
}

// Whether the parts have only gained real copies, and those before an index have all they're owed.
spec fn Goal.has_grown(
  self,
  graph: Forest,
  nodes: [u32],
  at_first: [Copies],
  copies: [Copies],
  end: Int,
) -> Bool {
  copies.size == at_first.size
    and end <= nodes.size
    and (every node, each in copies {
      @are_in(graph, node, each) and each & at_first[node] == at_first[node]
    })
    and every at in 0..end {
      nodes[at] >= copies.size or @is_paid(graph, nodes, at_first, at, copies[nodes[at]])
    }
}

// Whether some sides let the node at an index through if it's owed a match, and only if it is one.
spec fn Goal.is_judged(
  self,
  graph: Forest,
  nodes: [u32],
  copies: [Copies],
  at: Int,
  sides: Sides,
) -> Bool {
  node = nodes.get(at) else return false
  if best.is_on(graph.label(node), sides) == 1 {
    @is_in(graph, node, 3)
  } else {
    not @is_owed(graph, nodes, copies, at, 3)
  }
}

proof fn Goal.judges_tip(
  self,
  graph: Forest,
  steps: Steps,
  nodes: [u32],
  count: Int,
  copies: [Copies],
  at: Int,
  here: Copies,
) {
  spec last = last_part(graph, nodes, at)

  require graph.has_graph(),
    @has_steps(false, steps),
    is_listing(graph, nodes, count),
    copies.size == graph.runs.size
  require 0 <= last < at < count,
    @are_in(graph, nodes[last], here),
    @is_paid(graph, nodes, copies, last, here)

  claim @is_judged(graph, nodes, copies, at, steps.finishing[here])

  tip_follows_stem(graph, nodes, count, at)
  @takes_steps(false, steps, here, graph.side(nodes[at]))
  @steps_are_real(graph, false, steps, here, nodes[at])
}

// All that a copy in a part becomes is owed, if the part's run is in the list.
proof fn Goal.run_is_owed(
  self,
  graph: Forest,
  nodes: [u32],
  count: Int,
  copies: [Copies],
  at: Int,
  base: Int,
  progress: Int,
  node: Int,
) {
  require graph.has_graph(),
    has_run(graph, nodes, count, at, base),
    0 <= node < graph.labels.size,
    graph.is_on(node, base)

  spec index = at + graph.place(node) - graph.place(base)
  claim 0 <= index < count and nodes[index] == node
  claim if 0 <= progress < 4
      and has_bit(copies.get(base) else 0, progress)
      and @is_in(graph, base, progress) {
    @is_owed(graph, nodes, copies, index, @carried(graph, base, progress, node))
      and @is_in(graph, node, @carried(graph, base, progress, node))
  }

  decreases graph.place(node)

  if node != base {
    graph.halves_are_parts(node)
    @run_is_owed(graph, nodes, count, copies, at, base, progress, graph.stem(node))
    @in_halves(graph, node, @carried(graph, base, progress, node))
  }
}

// Counting the labels below a bound reaches any label that has only such labels before it.
proof fn count_reaches(labels: [Label], bound: Label, at: Int) {
  require 0 <= at < labels.size, every i in 0..at + 1 { labels[i] < bound }
  claim labels.count(label => label < bound) > at
}
