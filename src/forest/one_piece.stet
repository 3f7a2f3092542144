// Finds the characters that have one piece, which are all those that its upward lists lead to.

part proofs/one_piece

import masks
import ../layout { Side }
import ../spots { Position, Spot }
import ./best { Best, Sides }
import ./forest { Forest, Holder, Label, Radical, Span }

// A position asks for at most two sides. This has a bit for each that a copy of the piece is on,
// within some node, or that isn't asked for. A split further out overrules those inside it.
type Progress = u8 where it < 4

// A bit for each Progress that some copy has.
type Copies = u8 where it < 16

const in_position: Copies = 1 << 3

type Rule {
  spots_with: [u32; 4],  // for each Progress, a bit for each Spot that gives it
  in_radical: Steps,
  in_stem: Steps,
}

// What a split does to some copies, by the side that the split's radical is on, and the sides that
// put one of them in position.
type Steps { next: [[Copies; 8]; 16] = [[0; 8]; 16], finishing: [Sides; 16] = [0; 16] }

// Returns the copies that are in some spots, given a bit for each.
inline fn Rule.copies_in(self, some_spots: u32) -> Copies {
  var copies = u8(0)
  for progress in 0..4 {
    copies |= u8(Int(@spots_with[progress] & some_spots != 0)) << progress
  }

  copies
}

const rules = Position.all.map(position => rule_for(position))

table sides_of(position: Position) -> List<Side> {
  :anywhere     => []
  :left         => [:left]
  :right        => [:right]
  :top          => [:top]
  :bottom       => [:bottom]
  :outer        => [:outer]
  :inner        => [:inner]
  :top_left     => [:top, :left]
  :top_right    => [:top, :right]
  :bottom_left  => [:bottom, :left]
  :bottom_right => [:bottom, :right]
}

fn rule_for(position: Position) -> Rule {
  asked = sides_of(position)
  var spots_with = [u32(0); 4]
  for spot in 0..spots.spot_count {
    spots_with[progress_of(asked, (_, side) => spots.is_on(spot, side))] |= u32(1) << spot
  }

  Rule {
    spots_with,
    in_radical: steps_for(asked, side => side),
    in_stem: steps_for(asked, side => side.opposite()),
  }
}

fn progress_of(asked: [Side], is_on: fn(Int, Side) -> Bool) -> Progress {
  var progress = u8(0)
  for bit in 0..2 {
    if bit >= asked.size or is_on(bit, asked[bit]) { progress |= u8(1) << bit }
  }

  progress
}

fn steps_for(asked: [Side], side_of_copy: fn(Side) -> Side) -> Steps {
  var steps = Steps {}
  for before in 0..4 {
    for number, of_radical in Side.all {
      on = side_of_copy(of_radical)
      after = progress_of(asked, (bit, side) => {
        side == on or (side != on.opposite() and (before >> bit) & 1 == 1)
      })

      for copies in 0..16 {
        if (copies >> before) & 1 == 0 { continue }
        steps.next[copies][number] |= u8(1) << after
        if u8(1) << after == in_position { steps.finishing[copies] |= u8(1) << number }
      }
    }
  }

  steps
}

type Climber {
  rule: read Rule,
  goal: ProofOnly<Goal>,

  // For each part, the copies that have been found in it. It's empty if any position will do.
  copies: List<Copies>,

  // For each link in a batch, the sides that its node's radical must be on for the node to match.
  needed: List<Sides> = [],
}

spec fn Climber.is_valid(self, graph: Forest) -> Bool {
  @goal.has_steps(true, @rule.in_radical)
    and @goal.has_steps(false, @rule.in_stem)
    and @copies.size == (if @goal.position == :anywhere { 0 } else { graph.runs.size })
    and every node, copies in @copies { @goal.are_in(graph, node, copies) }
}

// Whether the climber knows of a copy in a part. If any position will do, it keeps no list.
spec fn Climber.knows(self, graph: Forest, node: Int, progress: Int) -> Bool {
  if @goal.position == :anywhere {
    @goal.is_in(graph, node, 3)
  } else {
    has_bit(@copies.get(node) else 0, progress)
  }
}

pub simd fn find(graph: Forest, piece: u16, position: Position, edit found: Best) {
  proved require graph.is_sound(), piece < graph.runs.size, found.is_valid()
  proved require every node in 0..graph.labels.size {
    if graph.has_piece(node, 0, piece, position) { found.may_take(graph.label(node)) }
  }

  claim never panics
  claim terminates
  claim found.follows(old found)
  claim every node in 0..graph.labels.size {
    if graph.has_piece(node, 0, piece, position) { found.covers(graph.label(node)) }
  }

  spec goal = Goal { piece, position }
  prove every node in 0..graph.labels.size {
    goal.is_in(graph, node, 3) == graph.has_piece(node, 0, piece, position)
  } by {
    goal.is_the_request(graph, node)
  }

  proof goal.is_itself(graph)
  proof if position == :anywhere { goal.is_everywhere(:left) }

  rule = rules[Int(position)]
  prove goal.has_steps(true, rule.in_radical) and goal.has_steps(false, rule.in_stem)
  var climber = Climber { rule, goal: proof_only(goal), copies: [] }
  itself = rule.copies_in(u32(1) << spots.whole_character)
  if position != :anywhere {
    climber.copies.grow_to(graph.runs.size, 0)
    climber.copies[piece] = itself
  }

  own = graph.as_radical(piece)
  climber.from_radical(graph, own, itself, edit found)
  climber.offer_runs(graph, Span { start: piece, end: u32(piece) + 1 }, Span {}, edit found)
  holders = graph.holders_of(piece)
  for at, holder in holders {
    invariant goal.is_done(graph, found, piece, goal.progress(0))
      and goal.is_radical_done(graph, found, own, itself)
    invariant every each in holders[..at] {
      each.radical < graph.radicals.size
        and goal.is_radical_done(
          graph,
          found,
          graph.radicals[each.radical],
          rule.copies_in(each.spots),
        )
    }

    proof goal.holder_is_real(graph, holder)
    climber.from_radical(
      graph,
      graph.radicals[holder.radical],
      rule.copies_in(holder.spots),
      edit found,
    )
  }

  prove every node in 0..graph.labels.size {
    if goal.is_in(graph, node, 3) { found.covers(graph.label(node)) }
  } by {
    goal.is_finished(graph, found, piece, node)
  }
}

// Offers everything that's built on a radical which has the piece.
simd fn Climber.from_radical(
  edit self,
  graph: Forest,
  radical: Radical,
  copies: Copies,
  edit found: Best,
) {
  proved require @is_valid(graph),
    @goal.is_set(graph, found),
    graph.is_radical(radical),
    @goal.are_in(graph, radical.node, copies)
  proved require @goal.position != :anywhere or has_bit(copies, 3)
  claim never panics
  claim terminates
  claim @is_valid(graph), @goal == old @goal, found.follows(old found)
  claim every node, each in old @copies { @copies[node] & each == each }
  claim @goal.is_radical_done(graph, found, radical, copies)

  @offer_tips(graph, radical, copies, edit found)
  proof graph.names_rise(radical.parts.start, radical.parts.end)
  var start = radical.parts.start, batch: u32 = 32
  while start < radical.parts.end and graph.labels[start] < found.bound {
    invariant @goal.is_list_done(
      graph,
      found,
      radical.parts.start,
      min(start, radical.parts.end),
      copies,
    )
    decreases Int(radical.parts.end) - start

    bases = Span { start, end: min(start + batch, radical.parts.end) }
    @enter_parts(graph, bases, copies)
    @offer_parts(graph, bases, edit found)
    start += batch
    batch = min(2 * batch, 256)
  }

  prove every base in Int(start)..radical.parts.end {
    every node in 0..graph.labels.size {
      if graph.is_on(node, base) { found.covers(graph.label(node)) }
    }
  } by {
    graph.runs_grow(base, node)
  }
}

inline fn Climber.offer_tips(
  self,
  graph: Forest,
  radical: Radical,
  copies: Copies,
  edit found: Best,
) {
  proved require @is_valid(graph),
    @goal.is_set(graph, found),
    graph.is_radical(radical),
    @goal.are_in(graph, radical.node, copies)
  claim never panics
  claim found.follows(old found),
    @goal.is_list_done(graph, found, radical.tips.start, radical.tips.end, copies)

  sides = @rule.in_radical.finishing[copies]
  proof graph.names_rise(radical.tips.start, radical.tips.end)
  prove every tip in Int(radical.tips.start)..radical.tips.end {
    if best.is_on(graph.labels[tip], sides) == 1 {
      @goal.is_in(graph, tip, 3)
    } else {
      every before in 0..4 {
        not has_bit(copies, before) or @goal.step(true, before, graph.side(tip)) != 3
      }
    }
  } by {
    @goal.takes_steps(true, @rule.in_radical, copies, graph.side(tip))
    @goal.steps_are_real(graph, true, @rule.in_radical, copies, tip)
  }

  if sides != 0 {
    found.offer_sorted(graph.labels[radical.tips.start..radical.tips.end], sides)
  }
}

// Passes the copies in a radical up to some of the parts that have it.
inline fn Climber.enter_parts(edit self, graph: Forest, parts: Span, copies: Copies) {
  proved require graph.has_graph(),
    @is_valid(graph),
    graph.whole_count <= parts.start <= parts.end <= graph.runs.size
  proved require every node in Int(parts.start)..parts.end {
    @goal.are_in(graph, graph.radical(node), copies)
  }

  proved require @goal.position != :anywhere or has_bit(copies, 3)
  claim never panics
  claim @is_valid(graph), @goal == old @goal
  claim every node, each in old @copies { @copies[node] & each == each }
  claim every node in Int(parts.start)..parts.end {
    every before in 0..4 {
      if has_bit(copies, before) {
        @knows(graph, node, @goal.step(true, before, graph.side(node)))
      }
    }
  }

  steps = @rule.in_radical
  prove every node in Int(parts.start)..parts.end {
    after = steps.next[copies][forest.side_of(graph.labels[node])]
    @goal.are_in(graph, node, after)
      and (@goal.position != :anywhere or has_bit(after, 3))
      and every before in 0..4 {
        if has_bit(copies, before) { has_bit(after, @goal.step(true, before, graph.side(node))) }
      }
  } by {
    graph.halves_are_parts(node)
    @goal.takes_steps(true, steps, copies, graph.side(node))
    @goal.steps_are_real(graph, true, steps, copies, node)
    if @goal.position == :anywhere { @goal.is_everywhere(graph.side(node)) }
  }

  if @copies.is_empty() { return }
  for k, label in graph.labels[parts.start..parts.end] {
    @copies[k + parts.start] |= steps.next[copies][forest.side_of(label)]
  }
}

// Offers some parts that are in order, and as much as could be wanted of what's built on them.
inline fn Climber.offer_parts(edit self, graph: Forest, parts: Span, edit found: Best) {
  proved require @is_valid(graph),
    @goal.is_set(graph, found),
    parts.start <= parts.end <= graph.runs.size
  proved require forest.is_in_order(graph.labels, parts.start, parts.end)
  proved require @goal.position != :anywhere
    or every node in Int(parts.start)..parts.end { @knows(graph, node, 3) }
  claim never panics
  claim @is_valid(graph), @goal == old @goal, found.follows(old found)
  claim every node, each in old @copies { @copies[node] & each == each }
  claim every base in Int(parts.start)..parts.end {
    every progress in 0..4 {
      if (old self).knows(graph, base, progress) { @goal.is_done(graph, found, base, progress) }
    }
  }

  // What's built on a part has more strokes, so the last few parts are only offered themselves.
  labels = graph.labels[parts.start..parts.end]
  (bound, fewer_strokes) = (found.bound, found.bound & 0xff00_0000)
  stems_end = parts.start + u32(labels.count(label => label < fewer_strokes))
  end = parts.start + u32(labels.count(label => label < bound))
  prove every base in Int(stems_end)..parts.end {
    graph.strokes(base) >= forest.strokes_of(bound)
  } by {
    count_reaches(labels, fewer_strokes, base - parts.start)
  }

  prove every base in Int(end)..parts.end { found.covers(graph.labels[base]) } by {
    count_reaches(labels, bound, base - parts.start)
  }

  prove every base in Int(stems_end)..parts.end {
    every node in 0..graph.labels.size {
      if graph.is_on(node, base) and node != base { found.covers(graph.label(node)) }
    }
  } by {
    graph.runs_grow(base, node)
  }

  @offer_runs(
    graph,
    Span { start: parts.start, end: stems_end },
    Span { start: stems_end, end },
    edit found,
  )
}

// Offers the nodes in the runs of some parts, and some more parts by themselves.
simd fn Climber.offer_runs(edit self, graph: Forest, bases: Span, more: Span, edit found: Best) {
  proved require @is_valid(graph), @goal.is_set(graph, found)
  proved require bases.start <= bases.end <= graph.runs.size,
    more.start <= more.end <= graph.runs.size
  proved require @goal.position != :anywhere or every node in 0..graph.runs.size {
    if bases.has(node) or more.has(node) { @knows(graph, node, 3) }
  }

  claim never panics
  claim terminates
  claim @is_valid(graph), @goal == old @goal, found.follows(old found)
  claim every node, each in old @copies { @copies[node] & each == each }
  claim every base in Int(bases.start)..bases.end {
    every progress in 0..4 {
      if (old self).knows(graph, base, progress) { @goal.is_done(graph, found, base, progress) }
    }
  }

  claim every node in Int(more.start)..more.end {
    if (old self).knows(graph, node, 3) { found.covers(graph.label(node)) }
  }

  proof offsets_rise(graph, bases.start, bases.end)
  count = graph.runs[bases.start..bases.end].sum(run => run.size()) + more.size()
  bound = copy found.bound
  spec var added = List<Label>()
  found.add_by(count + 64, (edit room) => {
    kept = @fill(graph, bases, more, bound, edit room)
    spec added = room[..kept]
    kept
  })

  proof found.was_added_to(old found, added)
  found.tighten()
}

// Writes the labels for `offer_runs` that are below a bound, and returns how many there are.
inline fn Climber.fill(
  edit self,
  graph: Forest,
  bases: Span,
  more: Span,
  bound: Label,
  edit room: [u32],
) -> Size {
  proved require graph.has_graph(), @is_valid(graph)
  proved require bases.start <= bases.end <= graph.runs.size,
    more.start <= more.end <= graph.runs.size
  proved require @goal.position != :anywhere or every node in 0..graph.runs.size {
    if bases.has(node) or more.has(node) { @knows(graph, node, 3) }
  }

  proved require room.size == offset(graph, bases.start, bases.end) + more.size() + 64
  claim never panics
  claim @is_valid(graph), @goal == old @goal, result <= room.size
  claim every node, each in old @copies { @copies[node] & each == each }
  claim every label in room[..result] {
    any node in 0..graph.labels.size { graph.label(node) == label and @goal.is_in(graph, node, 3) }
  }

  claim every base in Int(bases.start)..bases.end {
    every progress in 0..4 {
      every node in 0..graph.labels.size {
        if (old self).knows(graph, base, progress)
            and graph.is_on(node, base)
            and @goal.carried(graph, base, progress, node) == 3
            and graph.label(node) < bound {
          room[..result].has(graph.label(node))
        }
      }
    }
  }

  claim every node in Int(more.start)..more.end {
    if (old self).knows(graph, node, 3) and graph.label(node) < bound {
      room[..result].has(graph.label(node))
    }
  }

  count = room.size - 64
  list_nodes(graph, bases, more, edit room)
  spec nodes = room
  prove every base in Int(bases.start)..bases.end {
    every progress in 0..4 {
      every node in 0..graph.labels.size {
        if graph.is_on(node, base) {
          index = offset(graph, bases.start, base) + graph.place(node) - graph.place(base)
          0 <= index < count
            and nodes[index] == node
            and (not has_bit(@copies.get(base) else 0, progress)
              or @goal.is_owed(
                graph,
                nodes,
                @copies,
                index,
                @goal.carried(graph, base, progress, node),
              ))
        }
      }
    }
  } by {
    @goal.run_is_owed(
      graph,
      nodes,
      count,
      @copies,
      offset(graph, bases.start, base),
      base,
      progress,
      node,
    )
  }

  if @copies.is_empty() {
    prove every base in Int(bases.start)..bases.end {
      every node in 0..graph.labels.size {
        if graph.is_on(node, base) { @goal.is_in(graph, node, 3) }
      }
    } by {
      @goal.is_kept(graph, base, node)
    }

    return keep_below(graph.labels, bound, edit room[..count])
  }

  @needed.grow_to(count + 128, 0)
  follow_copies(graph, @rule.in_stem, @goal, room, edit @copies, edit @needed)
  keep_on_sides(graph.labels, bound, @needed[..count], edit room[..count])
}

// Writes the nodes of some parts' runs, and then some more parts. The last 64 places are padding.
inline fn list_nodes(graph: Forest, bases: Span, more: Span, edit nodes: [u32]) {
  spec count = old nodes.size - 64
  proved require graph.has_graph(),
    bases.start <= bases.end <= graph.runs.size,
    more.start <= more.end <= graph.runs.size
  proved require nodes.size == offset(graph, bases.start, bases.end) + more.size() + 64
  claim never panics
  claim is_listing(graph, nodes, count)
  claim every at in 0..count {
    more.has(nodes[at]) or any base in Int(bases.start)..bases.end { graph.is_on(nodes[at], base) }
  }

  claim every base in Int(bases.start)..bases.end {
    has_run(graph, nodes, count, offset(graph, bases.start, base), base)
  }

  claim every node in Int(more.start)..more.end { nodes[count + node - more.end] == node }

  proof offsets_rise(graph, bases.start, bases.end)
  var at: Size = 0
  for base in Int(bases.start)..bases.end {
    invariant at == offset(graph, bases.start, base) and is_listing(graph, nodes, at)
    invariant every i in 0..at {
      any other in Int(bases.start)..base { graph.is_on(nodes[i], other) }
    }

    invariant every other in Int(bases.start)..base {
      has_run(graph, nodes, at, offset(graph, bases.start, other), other)
    }

    run = graph.runs[base]
    prove at + run.size() == offset(graph, bases.start, base + 1)
    graph.unpack_links(run.start, run.end - run.start, edit nodes[at..])
    prove every i in at..at + run.size() {
      nodes[i] == graph.link_at(run.start + i - at)
        and graph.place(nodes[i]) == run.start + i - at
        and graph.is_on(nodes[i], base)
    }

    at += run.size()
  }

  spec runs = nodes
  for k in 0..more.size() {
    invariant every i in 0..at + k {
      nodes[i] == if i < at { runs[i] } else { i - at + more.start }
    }

    nodes[at + k] = u32(k + more.start)
  }
}

// Passes the copies in each stem up to the parts on it, and says what sides each node needs. The
// last 64 nodes are padding.
simd fn follow_copies(
  graph: Forest,
  steps: Steps,
  goal: ProofOnly<Goal>,
  nodes: [u32],
  edit copies: [Copies],
  edit needed: [Sides],
) {
  proved require graph.has_graph(),
    goal.has_steps(false, steps),
    nodes.size >= 64,
    is_listing(graph, nodes, nodes.size - 64)
  proved require needed.size >= nodes.size + 64, copies.size == graph.runs.size
  proved require every node, each in copies { goal.are_in(graph, node, each) }
  claim never panics
  claim terminates
  claim goal.has_grown(graph, nodes, old copies, copies, 0)
  claim every at in 0..nodes.size - 64 { goal.is_judged(graph, nodes, old copies, at, needed[at]) }

  count = nodes.size - 64
  part_count = u32(copies.size)
  var for_tips = Sides(0)
  for start in 0..count by 64 {
    // The parts so far have their stems' copies, and each node so far has the sides that it needs.
    invariant goal.has_grown(graph, nodes, old copies, copies, min(start, count))
      and every i in 0..min(start, count) { goal.is_judged(graph, nodes, old copies, i, needed[i]) }
    invariant every i in start..count {
      if 0 <= last_part(graph, nodes, i) < start {
        goal.is_judged(graph, nodes, old copies, i, for_tips)
      }
    }

    block = nodes[start..start + 64]
    for k in 0..64 { needed[start + k] = for_tips }
    var parts =
      masks.bitmask_x64(k => block[k] < part_count) & (~u64(0) >> (64 - min(count - start, 64)))
    spec var done = start
    while parts != 0 {
      invariant start <= done <= min(start + 64, count)
        and goal.has_grown(graph, nodes, old copies, copies, done)
      invariant every k in 0..64 {
        ((parts >> k) & 1 == 1) == (done <= start + k < count and block[k] < part_count)
      }

      invariant every i in 0..done { goal.is_judged(graph, nodes, old copies, i, needed[i]) }
      invariant every i in done..start + 64 { needed[i] == for_tips }
      invariant every i in done..count {
        if 0 <= last_part(graph, nodes, i) < done {
          goal.is_judged(graph, nodes, old copies, i, for_tips)
        }
      }

      at = start + parts.trailing_zeros()
      prove every i in done..at { 0 <= last_part(graph, nodes, i) < done } by {
        tip_follows_stem(graph, nodes, count, i)
      }

      parts &= parts - 1
      here = pass_up(graph, steps, goal, nodes, at, proof_only(old copies), edit copies)

      // This is for the tips that follow. The next part overwrites the rest.
      for_tips = steps.finishing[here]
      for k in 0..64 { needed[at + k] = for_tips }
      needed[at] = if here >= in_position { best.all_sides } else { 0 }
      prove goal.is_judged(graph, nodes, old copies, at, needed[at]) by {
        graph.halves_are_parts(nodes[at])
      }

      prove every i in at + 1..count {
        if last_part(graph, nodes, i) <= at {
          goal.is_judged(graph, nodes, old copies, i, for_tips)
        }
      } by {
        goal.judges_tip(graph, steps, nodes, count, old copies, i, here)
      }

      spec done = at + 1
    }

    prove every i in done..min(start + 64, count) { 0 <= last_part(graph, nodes, i) < done } by {
      tip_follows_stem(graph, nodes, count, i)
    }
  }
}

// Adds the copies in a part's stem to its own, and returns them all.
inline fn pass_up(
  graph: Forest,
  steps: Steps,
  goal: ProofOnly<Goal>,
  nodes: [u32],
  at: Size,
  at_first: ProofOnly<List<Copies>>,
  edit copies: [Copies],
) -> Copies {
  proved require graph.has_graph(), goal.has_steps(false, steps), copies.size == graph.runs.size
  proved require at < nodes.size,
    nodes[at] < copies.size,
    goal.has_grown(graph, nodes, at_first, copies, at)
  claim never panics
  claim result == copies[nodes[at]], goal.has_grown(graph, nodes, at_first, copies, at + 1)

  node = nodes[at]
  proof graph.halves_are_parts(node)
  below = if node < graph.whole_count { 0 } else { copies[graph.stems[node]] }
  proof goal.takes_steps(false, steps, below, graph.side(node))
  proof if node >= graph.whole_count { goal.steps_are_real(graph, false, steps, below, node) }
  here = copies[node] | steps.next[below][forest.side_of(graph.labels[node])]
  prove every progress in 0..4 {
    has_bit(here, progress) or not goal.is_owed(graph, nodes, at_first, at, progress)
  }

  copies[node] = here
  here
}

// Replaces nodes by those of their labels that are below a bound, and returns how many are.
fn keep_below(labels: [Label], bound: Label, edit nodes: [u32]) -> Size {
  proved require every node in nodes { node < labels.size }
  claim never panics
  claim result <= nodes.size
  claim every label in nodes[..result] {
    any node in old nodes { labels[node] == label }
  }

  claim every node in old nodes { labels[node] >= bound or nodes[..result].has(labels[node]) }

  var kept: Size = 0
  for at in 0..nodes.size {
    label = labels[nodes[at]]
    nodes[kept] = label
    kept += Int(label < bound)
  }

  kept
}

// Does the same for the nodes whose radicals are on a side that they need.
simd fn keep_on_sides(labels: [Label], bound: Label, needed: [Sides], edit nodes: [u32]) -> Size {
  require needed.size == nodes.size
  proved require every node in nodes { node < labels.size }
  claim never panics
  claim result <= nodes.size
  claim every label in nodes[..result] {
    any at, node in old nodes { labels[node] == label and best.is_on(label, needed[at]) == 1 }
  }

  claim every at, node in old nodes {
    labels[node] >= bound
      or best.is_on(labels[node], needed[at]) == 0
      or nodes[..result].has(labels[node])
  }

  var kept: Size = 0
  for at in 0..nodes.size {
    invariant kept <= at and nodes[at..] == (old nodes)[at..]

    label = labels[nodes[at]]
    nodes[kept] = label
    kept += Int(label < bound) & best.is_on(label, needed[at])
  }

  kept
}
