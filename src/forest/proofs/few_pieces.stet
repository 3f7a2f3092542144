// Why climbing from each possible lowest piece finds every match, and only matches.

part of few_pieces

// Whether a node, as a whole character, has a separate copy of each piece.
pub spec fn is_match(graph: Forest, wants: [Want], node: Int) -> Bool {
  has_set(graph, wants, node, 0, all_of(wants))
}

// Whether `found` may take the label of each match, and perhaps others.
pub spec fn collects_matches(graph: Forest, wants: [Want], found: Best) -> Bool {
  found.is_valid() and every node in 0..graph.labels.size {
    not is_match(graph, wants, node) or found.may_take(graph.label(node))
  }
}

// Since there are several pieces, a match isn't one of them.
proof fn match_is_split(graph: Forest, wants: [Want], node: Int) {
  require 2 <= wants.size <= max_wants
  claim is_match(graph, wants, node) == halves_have(graph, wants, node, 0, all_of(wants))
  claim is_match(graph, wants, node)
    == with_halves(graph, wants, only_nothing, node, 0, all_of(wants))
}

// Whether a node is a tip whose radical has no piece in position.
spec fn is_idle(graph: Forest, wants: [Want], node: Int) -> Bool {
  opaque

  claim not result or node >= graph.runs.size

  node >= graph.runs.size and every set: Wants {
    set == 0 or not has_set(graph, wants, graph.radical(node), radical_spot(graph, node, 0), set)
  }
}

// The copies of a piece that a node's radical might give.
spec fn gives(graph: Forest, wants: [Want], node: Int, piece: Int) -> Int {
  if is_idle(graph, wants, node) { 0 } else { copies_in(graph, graph.radical(node), piece) }
}

proof fn Request.is_idle_tip(self, graph: Forest, tip: Node) {
  require @is_for(graph), graph.runs.size <= tip < graph.labels.size, @held.is_empty()
  require every k in 0..8 {
    not is_piece(@wants, k, graph.radical(tip), radical_spot(graph, tip, 0))
  }

  claim is_idle(graph, @wants, tip)

  prove every set: Wants {
    set == 0 or not halves_have(graph, @wants, graph.radical(tip), radical_spot(graph, tip, 0), set)
  } by {
    halves_hold(
      graph,
      @wants,
      graph.radical(tip),
      radical_spot(graph, tip, 0),
      set,
      set.trailing_zeros(),
    )
  }
}

// The copies of a piece in the radicals of a node and of all the stems under it.
spec fn stacked(graph: Forest, wants: [Want], node: Int, piece: Int) -> Int {
  claim result >= 0
  decreases graph.strokes(node)

  if not graph.is_split(node) { return 0 }
  gives(graph, wants, node, piece) + stacked(graph, wants, graph.stem(node), piece)
}

// Whether the radicals from a base up to a node have enough copies for a set, if they may overlap.
spec fn could_supply(graph: Forest, wants: [Want], base: Int, node: Int, set: Wants) -> Bool {
  opaque

  every piece: u16 {
    stacked(graph, wants, node, piece) - stacked(graph, wants, base, piece)
      >= need(wants, set, piece)
  }
}

// The same, and they have enough strokes too.
spec fn could_top(graph: Forest, wants: [Want], base: Int, node: Int, set: Wants) -> Bool {
  could_supply(graph, wants, base, node, set)
    and graph.strokes(node) >= graph.strokes(base) + weight(graph, wants, set)
}

// Whether each match has been offered whose radicals above a base could supply a set.
spec fn is_climbed(graph: Forest, wants: [Want], found: Best, base: Int, set: Wants) -> Bool {
  every node in 0..graph.labels.size {
    if graph.is_on(node, base)
        and is_match(graph, wants, node)
        and could_supply(graph, wants, base, node, set) {
      found.covers(graph.label(node))
    }
  }
}

spec fn is_topped(graph: Forest, wants: [Want], found: Best, base: Int, set: Wants) -> Bool {
  every node in 0..graph.labels.size {
    if graph.is_on(node, base)
        and is_match(graph, wants, node)
        and could_top(graph, wants, base, node, set) {
      found.covers(graph.label(node))
    }
  }
}

// The same as `is_climbed`, for the radicals from one node's own on up.
spec fn is_dealt_with(graph: Forest, wants: [Want], found: Best, first: Int, set: Wants) -> Bool {
  opaque

  every node in 0..graph.labels.size {
    if (node == first or graph.is_on(node, first))
        and is_match(graph, wants, node)
        and could_supply(graph, wants, graph.stem(first), node, set) {
      found.covers(graph.label(node))
    }
  }
}

spec fn are_dealt_with(graph: Forest, wants: [Want], found: Best, links: Span, set: Wants) -> Bool {
  every link in Int(links.start)..links.end {
    is_dealt_with(graph, wants, found, graph.link_at(link), set)
  }
}

proof fn stays_dealt_with(graph: Forest, wants: [Want], found: Best, earlier: Best, set: Wants) {
  require found.follows(earlier)
  claim every link in 0..graph.labels.size {
    if is_dealt_with(graph, wants, earlier, graph.link_at(link), set) {
      is_dealt_with(graph, wants, found, graph.link_at(link), set)
    }
  }
}

proof fn stacks_grow(graph: Forest, wants: [Want], base: Int, node: Int, piece: Int) {
  require graph.has_graph(), 0 <= node < graph.labels.size, graph.is_on(node, base)
  claim stacked(graph, wants, node, piece) >= stacked(graph, wants, base, piece)
  decreases graph.place(node)

  if node != base {
    graph.halves_are_parts(node)
    stacks_grow(graph, wants, base, graph.stem(node), piece)
  }
}

// A lower base can supply as much, and a smaller set is no harder.
proof fn could_supply_less(
  graph: Forest,
  wants: [Want],
  lower: Int,
  base: Int,
  node: Int,
  set: Wants,
  fewer: Wants,
) {
  require graph.has_graph(),
    0 <= base < graph.labels.size,
    graph.is_on(base, lower),
    fewer & set == fewer
  require could_supply(graph, wants, base, node, set)
  claim could_supply(graph, wants, lower, node, fewer),
    weight(graph, wants, fewer) <= weight(graph, wants, set)

  weights_add(graph, wants, set, fewer, max_wants)
  prove every piece: u16 {
    stacked(graph, wants, node, piece) - stacked(graph, wants, lower, piece)
      >= need(wants, fewer, piece)
  } by {
    stacks_grow(graph, wants, lower, base, piece)
    needs_add(wants, set, fewer, piece)
  }
}

// Each piece of a set is in some radical on the way up.
proof fn supplies_each(graph: Forest, wants: [Want], base: Int, node: Int, set: Wants, k: Int) {
  require could_supply(graph, wants, base, node, set), has(set, k), set & all_of(wants) == set
  claim k < wants.size,
    stacked(graph, wants, node, wants[k].node) > stacked(graph, wants, base, wants[k].node)
}

// Whether a node's radical has any of a set's pieces.
spec fn helps(graph: Forest, wants: [Want], node: Int, set: Wants) -> Bool {
  any k in 0..max_wants {
    has(set, k) and gives(graph, wants, node, node_of(wants, k)) > 0
  }
}

// The lowest node above a base, up to and including one node, whose radical helps. Or else -1.
spec fn first_help(graph: Forest, wants: [Want], base: Int, node: Int, set: Wants) -> Int {
  decreases graph.strokes(node)

  if node == base or not graph.is_split(node) { return -1 }
  lower = first_help(graph, wants, base, graph.stem(node), set)
  if lower < 0 and helps(graph, wants, node, set) { node } else { lower }
}

proof fn nothing_helps_before(
  graph: Forest,
  wants: [Want],
  base: Int,
  node: Int,
  set: Wants,
  k: Int,
) {
  require graph.has_graph(), 0 <= node < graph.labels.size, graph.is_on(node, base)

  spec first = first_help(graph, wants, base, node, set)
  spec piece = node_of(wants, k)
  claim if has(set, k) {
    stacked(graph, wants, if first < 0 { node } else { graph.stem(first) }, piece)
      == stacked(graph, wants, base, piece)
  }

  claim first < 0
    or (graph.whole_count <= first < graph.labels.size
      and first != base
      and graph.is_on(first, base)
      and (node == first or graph.is_on(node, first))
      and helps(graph, wants, first, set))

  decreases graph.place(node)

  if node != base {
    graph.halves_are_parts(node)
    nothing_helps_before(graph, wants, base, graph.stem(node), set, k)
  }
}

// Whether a node's radical could be the first to supply some of a set. A tip's has to supply it
// all.
spec fn is_worth_a_look(graph: Forest, wants: [Want], node: Int, set: Wants) -> Bool {
  graph.whole_count <= node < graph.labels.size
    and helps(graph, wants, node, set)
    and (node < graph.runs.size or could_supply(graph, wants, graph.stem(node), node, set))
}

proof fn needs_some(wants: [Want], set: Wants, piece: Int) {
  claim need(wants, set, piece) == 0
    or any k in 0..max_wants { has(set, k) and node_of(wants, k) == piece }
}

// It's enough to deal with the links in a run that are worth a look.
proof fn run_is_climbed(
  graph: Forest,
  wants: [Want],
  found: Best,
  base: Int,
  set: Wants,
  node: Int,
) {
  require graph.has_graph(), set != 0, set & all_of(wants) == set
  require 0 <= node < graph.labels.size,
    graph.is_on(node, base),
    is_match(graph, wants, node),
    could_supply(graph, wants, base, node, set)
  require every link in graph.runs[base].start + 1..graph.runs[base].end {
    if is_worth_a_look(graph, wants, graph.link_at(link), set) {
      is_dealt_with(graph, wants, found, graph.link_at(link), set)
    }
  }

  claim found.covers(graph.label(node))

  first = first_help(graph, wants, base, node, set)
  nothing_helps_before(graph, wants, base, node, set, set.trailing_zeros())
  supplies_each(graph, wants, base, node, set, set.trailing_zeros())
  prove every piece: u16 {
    stacked(graph, wants, node, piece) - stacked(graph, wants, graph.stem(first), piece)
      >= need(wants, set, piece)
  } by {
    stacks_grow(graph, wants, graph.stem(first), node, piece)
    prove every k in 0..max_wants {
      if has(set, k) {
        stacked(graph, wants, graph.stem(first), node_of(wants, k))
          == stacked(graph, wants, base, node_of(wants, k))
      }
    } by {
      nothing_helps_before(graph, wants, base, node, set, k)
    }
  }

  prove could_supply(graph, wants, graph.stem(first), node, set)

  prove graph.link_at(graph.place(first)) == first and is_worth_a_look(graph, wants, first, set)
}

// Whether `left` has no more of a set than would be missing after a node's radical.
spec fn is_left(graph: Forest, wants: [Want], node: Int, set: Wants, left: Wants) -> Bool {
  left & set == left and every piece: u16 {
    need(wants, left, piece) == 0
      or need(wants, left, piece) + copies_in(graph, graph.radical(node), piece)
        <= need(wants, set, piece)
  }
}

proof fn Request.leaves_enough(self, graph: Forest, node: Node, set: Wants, own: u8, left: Wants) {
  require @is_for(graph), graph.whole_count <= node < graph.labels.size, set & @all == set
  require every k in 0..8 {
    has(own, k) == (has(set, k) and node_of(@wants, k) == graph.radical(node))
  }

  require every k in 0..8 {
    has(left, k) == (has(set, k) and k != own.trailing_zeros() and not has(@held_by(node), k))
  }

  claim is_left(graph, @wants, node, set, left)

  radical = graph.radical(node)
  prove left & set == left by bits
  prove every k in 0..max_wants {
    if has(left, k) { not is_held(graph, radical, node_of(@wants, k)) }
  } by {
    prove k < @wants.size and @held_by(node) & only(k) == 0
  }

  prove every piece: u16 {
    need(@wants, left, piece) == 0
      or need(@wants, left, piece) + copies_in(graph, radical, piece) <= need(@wants, set, piece)
  } by {
    needs_some(@wants, left, piece)
    needs_add(@wants, set, left, piece)
    needs_its_own(@wants, set & ~left, own.trailing_zeros())
    prove copies_in(graph, radical, piece) == Int(radical == piece)
    prove own != 0 and has(own, own.trailing_zeros()) and has(set & ~left, own.trailing_zeros())
  }
}

proof fn supplies_what_is_left(
  graph: Forest,
  wants: [Want],
  first: Int,
  set: Wants,
  left: Wants,
  node: Int,
) {
  require graph.has_graph(),
    graph.whole_count <= first < graph.labels.size,
    is_left(graph, wants, first, set, left)
  require 0 <= node < graph.labels.size, node == first or graph.is_on(node, first)
  require could_supply(graph, wants, graph.stem(first), node, set)
  claim could_supply(graph, wants, first, node, left)

  prove every piece: u16 {
    stacked(graph, wants, node, piece) - stacked(graph, wants, first, piece)
      >= need(wants, left, piece)
  } by {
    if node != first { stacks_grow(graph, wants, first, node, piece) }
  }
}

// Climbing from a part deals with every link in its run.
proof fn run_is_dealt_with(
  graph: Forest,
  wants: [Want],
  found: Best,
  base: Int,
  set: Wants,
  left: Wants,
  first: Int,
) {
  require graph.has_graph(),
    graph.whole_count <= base < graph.runs.size,
    is_left(graph, wants, base, set, left)
  require is_climbed(graph, wants, found, base, left),
    0 <= first < graph.labels.size,
    graph.is_on(first, base)
  claim is_dealt_with(graph, wants, found, first, set)

  prove every node in 0..graph.labels.size {
    if (node == first or graph.is_on(node, first))
        and could_supply(graph, wants, graph.stem(first), node, set) {
      graph.is_on(node, base) and could_supply(graph, wants, base, node, left)
    }
  } by {
    if first == base {
      supplies_what_is_left(graph, wants, base, set, left, node)
    } else {
      could_supply_less(graph, wants, base, graph.stem(first), node, set, left)
    }
  }
}

proof fn tip_is_dealt_with(
  graph: Forest,
  wants: [Want],
  found: Best,
  tip: Int,
  set: Wants,
  left: Wants,
) {
  require graph.has_graph(),
    graph.runs.size <= tip < graph.labels.size,
    is_left(graph, wants, tip, set, left),
    set & all_of(wants) == set
  require set != 0,
    left != 0
      or is_idle(graph, wants, tip)
      or not is_match(graph, wants, tip)
      or found.covers(graph.label(tip))
  claim is_dealt_with(graph, wants, found, tip, set)

  if could_supply(graph, wants, graph.stem(tip), tip, set) {
    supplies_each(graph, wants, graph.stem(tip), tip, set, set.trailing_zeros())
    supplies_what_is_left(graph, wants, tip, set, left, tip)
    if left != 0 {
      supplies_each(graph, wants, tip, tip, left, left.trailing_zeros())
    }
  }
}

proof fn too_late(graph: Forest, wants: [Want], found: Best, first: Int, set: Wants) {
  require graph.has_graph(), 0 <= first < graph.labels.size, graph.labels[first] >= found.bound
  claim is_dealt_with(graph, wants, found, first, set)

  prove every node in 0..graph.labels.size {
    if graph.is_on(node, first) { graph.label(node) >= found.bound }
  } by {
    graph.runs_grow(first, node)
  }
}

proof fn is_never_stacked(graph: Forest, wants: [Want], node: Int, piece: Int) {
  require is_never_radical(graph, piece),
    every each in graph.whole_count..graph.labels.size {
      not is_held(graph, graph.radical(each), piece)
    }

  claim stacked(graph, wants, node, piece) == 0
  decreases graph.strokes(node)

  if graph.is_split(node) { is_never_stacked(graph, wants, graph.stem(node), piece) }
}

// No radicals can supply a piece that's only ever a stem.
proof fn Request.is_hopeless(self, graph: Forest, set: Wants) {
  require @is_for(graph), set & @all == set, set & @never_radicals != 0
  claim every base in 0..graph.runs.size {
    every node in 0..graph.labels.size { not could_supply(graph, @wants, base, node, set) }
  } by {
    k = (set & @never_radicals).trailing_zeros()
    is_never_stacked(graph, @wants, node, @wants[k].node)
  }
}

// Whether a node has a set wherever it is.
spec fn has_anywhere(graph: Forest, wants: [Want], node: Int, set: Wants) -> Bool {
  every spot: Spot { has_set(graph, wants, node, spot, set) }
}

// A plain request offers what it finds without a check, so each base has to have the other pieces.
spec fn Request.may_climb(self, graph: Forest, bases: Span, missing: Wants) -> Bool {
  bases.start <= bases.end <= graph.runs.size
    and missing & @all == missing
    and every base in Int(bases.start)..bases.end {
      (missing != 0 or base >= graph.whole_count)
        and (not @is_plain or has_anywhere(graph, @wants, base, @all & ~missing))
    }
}

// The same for one link that's inside a base's run.
spec fn Request.may_follow(self, graph: Forest, link: Int, missing: Wants) -> Bool {
  0 <= link < graph.labels.size
    and graph.link_at(link) >= graph.whole_count
    and missing != 0
    and missing & @all == missing
    and (not @is_plain
      or has_anywhere(graph, @wants, graph.stem(graph.link_at(link)), @all & ~missing))
}

proof fn Request.is_above(self, graph: Forest, bases: Span, base: Int, link: Int, missing: Wants) {
  require graph.has_graph(),
    @may_climb(graph, bases, missing),
    missing != 0,
    bases.has(base),
    scans.is_inside(graph.runs[base], link)
  claim @may_follow(graph, link, missing)

  node = graph.link_at(link)
  if @is_plain {
    stem_is_kept(graph, @wants, base, graph.stem(node), @all & ~missing)
  }
}

proof fn stem_is_kept(graph: Forest, wants: [Want], base: Int, node: Int, set: Wants) {
  require graph.has_graph(),
    0 <= node < graph.labels.size,
    graph.is_on(node, base),
    has_anywhere(graph, wants, base, set)
  claim has_anywhere(graph, wants, node, set)
  decreases graph.place(node)

  if node != base {
    stem_is_kept(graph, wants, base, graph.stem(node), set)
    prove every spot: Spot { has_set(graph, wants, node, spot, set) } by {
      put_together(graph, wants, node, spot, 0, set)
    }
  }
}

proof fn radical_is_added(graph: Forest, wants: [Want], node: Int, set: Wants, k: Int) {
  require graph.is_split(node),
    has_anywhere(graph, wants, graph.stem(node), set),
    0 <= k < min(wants.size, max_wants),
    not has(set, k)
  require wants[k].node == graph.radical(node), wants[k].position == :anywhere
  claim has_anywhere(graph, wants, node, only(k) | set)

  prove every spot: Spot { has_set(graph, wants, node, spot, only(k) | set) } by {
    put_together(graph, wants, node, spot, only(k), set)
  }
}

// The filter that `scan_for` uses.
spec fn Request.filter_for(self, missing: Wants) -> Filter {
  rest = missing & (missing -% 1)
  first = min(missing.trailing_zeros(), 7)
  if not @held.is_empty() { return :marked(@held, missing | is_wanted) }
  if rest & (rest -% 1) != 0 { return :chosen(@parts.highs, missing) }
  :two(
    @parts.highs[first],
    if rest == 0 { @tips.highs[first] } else { @parts.highs[rest.trailing_zeros()] },
  )
}

// A tip's radical can only be one piece, if no piece is inside a radical.
proof fn tip_has_one(graph: Forest, wants: [Want], tip: Int, set: Wants, k: Int) {
  require graph.is_split(tip), is_never_held(graph, wants), set & all_of(wants) == set
  require could_supply(graph, wants, graph.stem(tip), tip, set), has(set, k)
  claim set == only(k)

  rest = set & ~only(k)
  if rest != 0 {
    other = rest.trailing_zeros()
    prove has(rest, other) and has(set, other)
    supplies_each(graph, wants, graph.stem(tip), tip, set, k)
    supplies_each(graph, wants, graph.stem(tip), tip, set, other)
    piece = wants[k].node
    prove wants[other].node == graph.radical(tip) and piece == graph.radical(tip)
    needs_add(wants, set, only(k), piece)
    of_one(graph, wants, k, piece)
    needs_its_own(wants, rest, other)
  }
}

proof fn Request.filter_passes(self, graph: Forest, node: Node, missing: Wants, k: Int) {
  require @is_for(graph), missing & @all == missing, is_worth_a_look(graph, @wants, node, missing)
  require has(missing, k), copies_in(graph, graph.radical(node), node_of(@wants, k)) > 0
  claim @filter_for(missing).passes(u16(node / 4))

  graph.halves_are_parts(node)
  prove has(@all, k) and k < @wants.size
  rest = missing & (missing -% 1)
  if not @held.is_empty() {
    prove @held[node / 4] & only(k) != 0 or @held[node / 4] & is_wanted != 0
  } else if node >= graph.runs.size {
    tip_has_one(graph, @wants, node, missing, k)
    prove rest == 0 and missing.trailing_zeros() == k
  } else {
    prove @parts.describes(graph, k, true, graph.radical(node))
    prove rest & (rest -% 1) != 0
      or k == missing.trailing_zeros()
      or (rest != 0 and k == rest.trailing_zeros()) by bits
  }
}

// The pieces that are inside a node.
spec fn held_in(graph: Forest, wants: [Want], node: Int) -> Wants {
  opaque

  claim every k in 0..8 {
    has(result, k) == (k < min(wants.size, max_wants) and is_held(graph, node, node_of(wants, k)))
  }

  var set: Wants = 0
  for k in 0..min(wants.size, max_wants) {
    invariant every i in 0..8 {
      has(set, i) == (i < k and is_held(graph, node, node_of(wants, i)))
    }

    if is_held(graph, node, node_of(wants, k)) { set |= only(k) }
  }

  set
}

// Whether a part, or its radical, could be the lowest of a set's pieces in a node.
spec fn could_start(
  graph: Forest,
  wants: [Want],
  base: Int,
  node: Int,
  set: Wants,
  taken: Wants,
) -> Bool {
  graph.is_on(node, base)
    and taken != 0
    and taken & set == taken
    and could_top(graph, wants, base, node, set & ~taken)
    and is_seed(graph, wants, base, taken)
}

spec fn is_seed(graph: Forest, wants: [Want], base: Int, taken: Wants) -> Bool {
  piece = node_of(wants, taken.trailing_zeros())
  (taken == only(taken.trailing_zeros()) and (piece == base or has_radical(graph, base, piece)))
    or (base >= graph.whole_count and taken & held_in(graph, wants, graph.radical(base)) == taken)
}

spec fn has_a_start(graph: Forest, wants: [Want], node: Int, set: Wants) -> Bool {
  opaque

  any base in 0..graph.runs.size {
    any taken: Wants { could_start(graph, wants, base, node, set, taken) }
  }
}

proof fn starts_here(graph: Forest, wants: [Want], node: Int, set: Wants) {
  require graph.has_graph(), 0 <= node < graph.runs.size, set != 0, is_seed(graph, wants, node, set)
  claim has_a_start(graph, wants, node, set)
}

proof fn starts_lower(
  graph: Forest,
  wants: [Want],
  base: Int,
  node: Int,
  spot: Spot,
  set: Wants,
  a: Wants,
  taken: Wants,
) {
  require graph.has_graph(),
    graph.is_split(node),
    a & set == a,
    has_set(graph, wants, graph.radical(node), spot, a)
  require could_start(graph, wants, base, graph.stem(node), set & ~a, taken),
    a == 0 or not is_idle(graph, wants, node)
  claim has_a_start(graph, wants, node, set)

  rest = set & ~taken
  prove taken & set == taken and a & rest == a and rest & ~a == set & ~a & ~taken by bits
  weights_add(graph, wants, rest, a, max_wants)
  prove every piece: u16 {
    stacked(graph, wants, node, piece) - stacked(graph, wants, base, piece)
      >= need(wants, rest, piece)
  } by {
    has_enough(graph, wants, graph.radical(node), spot, a, piece)
    needs_add(wants, rest, a, piece)
    of_one(graph, wants, 0, piece)
  }

  prove could_supply(graph, wants, base, node, rest)
}

proof fn halves_are_held(graph: Forest, wants: [Want], node: Int, spot: Spot, set: Wants) {
  require graph.has_graph(),
    0 <= node < graph.labels.size,
    halves_have(graph, wants, node, spot, set)
  claim set & held_in(graph, wants, node) == set

  k = (set & ~held_in(graph, wants, node)).trailing_zeros()
  if set & ~held_in(graph, wants, node) != 0 { halves_hold(graph, wants, node, spot, set, k) }
}

// A node's pieces start from some part under it, unless it's a tip whose radical has them all.
proof fn pieces_start(graph: Forest, wants: [Want], node: Int, spot: Spot, set: Wants) {
  require graph.has_graph(),
    are_parts(graph, wants),
    0 <= node < graph.labels.size,
    set != 0,
    has_set(graph, wants, node, spot, set)
  require node < graph.runs.size or spot == 0
  claim has_a_start(graph, wants, node, set)
    or (node >= graph.runs.size
      and has_set(graph, wants, graph.radical(node), radical_spot(graph, node, spot), set))
  decreases graph.strokes(node)

  graph.halves_are_parts(node)
  if not halves_have(graph, wants, node, spot, set) { return }

  take_apart(graph, wants, node, spot, set)
  a = radical_share(graph, wants, node, spot, set)
  (radical, its_spot) = (graph.radical(node), radical_spot(graph, node, spot))
  if a != set {
    pieces_start(graph, wants, graph.stem(node), stem_spot(graph, node, spot), set & ~a)
    prove every base in 0..graph.runs.size {
      every taken: Wants {
        if could_start(graph, wants, base, graph.stem(node), set & ~a, taken) {
          has_a_start(graph, wants, node, set)
        }
      }
    } by {
      starts_lower(graph, wants, base, node, its_spot, set, a, taken)
    }
  } else if node < graph.runs.size {
    if halves_have(graph, wants, radical, its_spot, set) {
      halves_are_held(graph, wants, radical, its_spot, set)
    } else {
      prove set == only(set.trailing_zeros())
        and is_piece(wants, set.trailing_zeros(), radical, its_spot)
    }

    starts_here(graph, wants, node, set)
  }
}

// Whether the search has started from a piece, and from each part that has it as its radical.
spec fn is_want_done(graph: Forest, wants: [Want], found: Best, k: Int) -> Bool {
  every base in 0..graph.runs.size {
    if base == node_of(wants, k) or has_radical(graph, base, node_of(wants, k)) {
      is_topped(graph, wants, found, base, all_of(wants) & ~only(k))
    }
  }
}

// Two copies of one piece are as good a start as each other.
proof fn twins(graph: Forest, wants: [Want], found: Best, earlier: Int, k: Int) {
  require 0 <= earlier < k < wants.size <= max_wants,
    wants[earlier].node == wants[k].node,
    is_want_done(graph, wants, found, earlier)
  claim is_want_done(graph, wants, found, k)

  all = all_of(wants)
  weights_add(graph, wants, all, only(k), max_wants)
  weights_add(graph, wants, all, only(earlier), max_wants)
  prove every piece: u16 {
    need(wants, all & ~only(k), piece) == need(wants, all & ~only(earlier), piece)
  } by {
    needs_add(wants, all, only(k), piece)
    needs_add(wants, all, only(earlier), piece)
    of_one(graph, wants, k, piece)
    of_one(graph, wants, earlier, piece)
  }

  prove every base in 0..graph.runs.size {
    every node in 0..graph.labels.size {
      if could_supply(graph, wants, base, node, all & ~only(k)) {
        could_supply(graph, wants, base, node, all & ~only(earlier))
      }
    }
  }
}

// Whether the search has started from the pieces inside a radical, if there are any.
spec fn is_radical_done(graph: Forest, wants: [Want], found: Best, radical: Radical) -> Bool {
  held = held_in(graph, wants, radical.node)
  held == 0
    or ((every base in Int(radical.parts.start)..radical.parts.end {
      is_topped(graph, wants, found, base, all_of(wants) & ~held)
    }) and are_tips_done(graph, wants, found, radical))
}

spec fn are_tips_done(graph: Forest, wants: [Want], found: Best, radical: Radical) -> Bool {
  every tip in Int(radical.tips.start)..radical.tips.end {
    if halves_have(graph, wants, radical.node, radical_spot(graph, tip, 0), all_of(wants)) {
      found.covers(graph.label(tip))
    }
  }
}

proof fn tops_more(graph: Forest, wants: [Want], found: Best, base: Int, fewer: Wants, set: Wants) {
  require graph.has_graph(),
    0 <= base < graph.runs.size,
    fewer & set == fewer,
    is_topped(graph, wants, found, base, fewer)
  claim is_topped(graph, wants, found, base, set)

  prove every node in 0..graph.labels.size {
    if could_top(graph, wants, base, node, set) { could_top(graph, wants, base, node, fewer) }
  } by {
    could_supply_less(graph, wants, base, base, node, set, fewer)
  }
}

proof fn is_finished(graph: Forest, wants: [Want], found: Best, node: Int) {
  require graph.has_graph(), are_parts(graph, wants), 2 <= wants.size <= max_wants
  require every k in 0..wants.size { is_want_done(graph, wants, found, k) }
  require every radical in graph.radicals { is_radical_done(graph, wants, found, radical) }
  require 0 <= node < graph.labels.size, is_match(graph, wants, node)
  claim found.covers(graph.label(node))

  all = all_of(wants)
  pieces_start(graph, wants, node, 0, all)
  if has_a_start(graph, wants, node, all) {
    prove every base in 0..graph.runs.size {
      every taken: Wants {
        if could_start(graph, wants, base, node, all, taken) {
          is_topped(graph, wants, found, base, all & ~taken)
        }
      }
    } by {
      seed_is_topped(graph, wants, found, base, taken)
    }
  } else {
    halves_are_held(graph, wants, graph.radical(node), radical_spot(graph, node, 0), all)
    prove is_radical_done(graph, wants, found, graph.radicals[graph.row(node)])
  }
}

proof fn seed_is_topped(graph: Forest, wants: [Want], found: Best, base: Int, taken: Wants) {
  require graph.has_graph(), 2 <= wants.size <= max_wants, 0 <= base < graph.runs.size
  require every k in 0..wants.size { is_want_done(graph, wants, found, k) }
  require every radical in graph.radicals { is_radical_done(graph, wants, found, radical) }
  require taken != 0, taken & all_of(wants) == taken, is_seed(graph, wants, base, taken)
  claim is_topped(graph, wants, found, base, all_of(wants) & ~taken)

  graph.halves_are_parts(base)
  held = held_in(graph, wants, graph.radical(base))
  if base >= graph.whole_count and taken & held == taken {
    prove is_radical_done(graph, wants, found, graph.radicals[graph.row(base)])

    // Without this step, the prover reaches its limit in a program that imports the package.
    row_is_topped(graph, wants, found, graph.radicals[graph.row(base)], base, held)
    tops_more(graph, wants, found, base, all_of(wants) & ~held, all_of(wants) & ~taken)
  }
}

proof fn row_is_topped(
  graph: Forest,
  wants: [Want],
  found: Best,
  radical: Radical,
  base: Int,
  held: Wants,
) {
  require is_radical_done(graph, wants, found, radical), radical.parts.has(base)
  require held == held_in(graph, wants, radical.node), held != 0
  claim is_topped(graph, wants, found, base, all_of(wants) & ~held)
}

// Whether some pieces include those of the first few that are inside a node.
spec fn includes(graph: Forest, wants: [Want], set: u8, node: Int, count: Int) -> Bool {
  every k in 0..min(count, max_wants) { has(set, k) or not has(held_in(graph, wants, node), k) }
}

// Whether each radical is done, or else has its pieces in a list.
spec fn are_rows_due(graph: Forest, wants: [Want], found: Best, inside: [u8]) -> Bool {
  inside.size == graph.radicals.size and every row, radical in graph.radicals {
    is_radical_done(graph, wants, found, radical)
      or includes(graph, wants, inside[row], radical.node, wants.size)
  }
}

proof fn unheld_is_done(graph: Forest, wants: [Want], found: Best, radical: Radical) {
  require graph.has_graph(), is_never_held(graph, wants), graph.radicals.has(radical)
  claim is_radical_done(graph, wants, found, radical)

  held = held_in(graph, wants, radical.node)
  prove held == 0 or every node in 0..graph.labels.size { not radical.has(node) }
}

// Whether a scan is through with each link that it has gone past, apart from some that are sighted.
spec fn is_scanned(
  graph: Forest,
  wants: [Want],
  found: Best,
  runs: [Span],
  set: Wants,
  scan: Scan,
  link: Int,
) -> Bool {
  every index, run in runs {
    if scans.is_inside(run, link) and scan.is_past(index, link) {
      is_settled(graph, wants, found, link, set)
    }
  }
}

spec fn is_settled(graph: Forest, wants: [Want], found: Best, link: Int, set: Wants) -> Bool {
  not is_worth_a_look(graph, wants, graph.link_at(link), set)
    or is_dealt_with(graph, wants, found, graph.link_at(link), set)
}

// Whether each link that was settled before still is.
spec fn keeps_settled(
  graph: Forest,
  wants: [Want],
  found: Best,
  earlier: Best,
  set: Wants,
) -> Bool {
  found.follows(earlier) and every link in 0..graph.labels.size {
    if is_dealt_with(graph, wants, earlier, graph.link_at(link), set) {
      is_dealt_with(graph, wants, found, graph.link_at(link), set)
    }
  }
}
