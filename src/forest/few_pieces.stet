// Finds the characters that have from two to six pieces.
//
// A character is a stack of radicals on a stem. The lowest of its wanted pieces is either a stem,
// or in a radical whose upward list leads to one. The others are then in radicals in that stem's
// run, and since a link tells its radical, most runs are ruled out by one vector comparison.

part request, supplies, proofs/supplies, proofs/few_pieces

import ../layout { Side }
import ../spots { Position, Spot, spot_count }
import ./best { Best }
import ./forest { Forest, Node, Radical, Span }
import ./scans { Filter, Highs, Scan, Sighting }

pub simd fn find(graph: Forest, wants: [Want], edit found: Best) {
  require 2 <= wants.size <= max_wants
  proved require graph.is_sound(), are_parts(graph, wants), collects_matches(graph, wants, found)
  claim never panics except ["deep recursion"]
  claim terminates
  claim found.follows(old found)
  claim every node in 0..graph.labels.size {
    if is_match(graph, wants, node) { found.covers(graph.label(node)) }
  }

  request = Request(graph, wants)
  for at, want in wants {
    invariant found.follows(old found) and every k in 0..at { is_want_done(graph, wants, found, k) }

    if wants[..at].any(earlier => earlier.node == want.node) {
      proof twins(
        graph,
        wants,
        found,
        wants.find_where(earlier => earlier.node == want.node) else 0,
        at,
      )
      continue
    }

    request.climb_from(graph, at, want.node, edit found)
  }

  if request.held.is_empty() {
    prove every radical in graph.radicals { is_radical_done(graph, wants, found, radical) } by {
      unheld_is_done(graph, wants, found, radical)
    }
  } else {
    request.climb_from_holders(graph, wants, edit found)
  }

  prove every node in 0..graph.labels.size {
    if is_match(graph, wants, node) { found.covers(graph.label(node)) }
  } by {
    is_finished(graph, wants, found, node)
  }
}

// Searches from one piece, and from the parts that have it as their radical.
inline fn Request.climb_from(self, graph: Forest, at: Size, piece: u16, edit found: Best) {
  proved require @is_for(graph),
    collects_matches(graph, @wants, found),
    at < @wants.size,
    piece == @wants[at].node
  claim never panics except ["deep recursion"]
  claim found.follows(old found), is_want_done(graph, @wants, found, at)

  others = @all & ~(u8(1) << at)
  prove others != 0 and others & @all == others and @all & ~others == only(at)
  if others & @never_radicals != 0 {
    proof @is_hopeless(graph, others)
    return
  }

  own = graph.as_radical(piece)
  prove every base in Int(own.parts.start)..own.parts.end {
    not @is_plain or has_anywhere(graph, @wants, base, only(at))
  } by {
    graph.halves_are_parts(base)
    radical_is_added(graph, @wants, base, 0, at)
  }

  @climb(graph, Span { start: piece, end: u32(piece) + 1 }, others, edit found)
  @climb_each(graph, own.parts, others, edit found)
}

// Searches from each radical that has some of the pieces inside it.
fn Request.climb_from_holders(self, graph: Forest, wants: [Want], edit found: Best) {
  proved require @is_for(graph),
    collects_matches(graph, @wants, found),
    wants == @wants,
    not @is_plain
  claim never panics except ["deep recursion"]
  claim found.follows(old found),
    every radical in graph.radicals { is_radical_done(graph, wants, found, radical) }

  var inside = pieces_inside(graph, wants)
  for at, want in wants {
    invariant found.follows(old found) and are_rows_due(graph, wants, found, inside)
    invariant every row, radical in graph.radicals {
      every k in 0..at {
        if is_held(graph, radical.node, wants[k].node) { inside[row] == 0 }
      }
    }

    holders = graph.holders_of(want.node)
    for index, holder in holders {
      invariant every each in holders[..index] { inside.get(each.radical) == 0 }

      held = replace(edit inside[holder.radical], 0)
      if held != 0 {
        @climb_from_holder(graph, graph.radicals[holder.radical], held, edit found)
      }
    }

    prove every row, radical in graph.radicals {
      if is_held(graph, radical.node, want.node) { inside[row] == 0 }
    } by {
      has_a_holder(graph, row, want.node)
    }
  }

  prove every row, radical in graph.radicals { is_radical_done(graph, wants, found, radical) } by {
    held = held_in(graph, wants, radical.node)
    prove has(held, held.trailing_zeros()) and inside[row] == 0
  }
}

// Returns the pieces that are inside each radical.
inline fn pieces_inside(graph: Forest, wants: [Want]) -> List<u8> {
  proved require graph.is_sound(), wants.size <= max_wants
  claim never panics
  claim result.size == graph.radicals.size
  claim every row, radical in graph.radicals {
    includes(graph, wants, result[row], radical.node, wants.size)
  }

  var inside = List.filled(graph.radicals.size, u8(0))
  for at, want in wants {
    invariant every row, radical in graph.radicals {
      includes(graph, wants, inside[row], radical.node, at)
    }

    holders = graph.holders_of(want.node)
    for index, holder in holders {
      invariant every each in holders[..index] { has(inside.get(each.radical) else 0, at) }

      inside[holder.radical] |= u8(1) << at
    }

    prove every row, radical in graph.radicals {
      if is_held(graph, radical.node, want.node) { has(inside[row], at) }
    } by {
      has_a_holder(graph, row, want.node)
    }
  }

  inside
}

inline fn Request.climb_from_holder(
  self,
  graph: Forest,
  radical: Radical,
  held: u8,
  edit found: Best,
) {
  proved require @is_for(graph),
    collects_matches(graph, @wants, found),
    not @is_plain,
    graph.radicals.has(radical)
  proved require includes(graph, @wants, held, radical.node, @wants.size)
  claim never panics except ["deep recursion"]
  claim found.follows(old found), is_radical_done(graph, @wants, found, radical)

  missing = @all & ~held
  spec fewest = @all & ~held_in(graph, @wants, radical.node)

  @climb_each(graph, radical.parts, missing, edit found)
  prove every base in Int(radical.parts.start)..radical.parts.end {
    is_topped(graph, @wants, found, base, fewest)
  } by {
    tops_more(graph, @wants, found, base, missing, fewest)
  }

  if missing == 0 {
    @offer_held(graph, radical, edit found)
  } else {
    prove every spot: Spot { not halves_have(graph, @wants, radical.node, spot, @all) } by {
      halves_are_held(graph, @wants, radical.node, spot, @all)
    }
  }
}

// Offers the tips of a radical that has all of the pieces inside it. A tip whose stem has any of
// them is reached through that stem.
inline fn Request.offer_held(self, graph: Forest, radical: Radical, edit found: Best) {
  proved require @is_for(graph), collects_matches(graph, @wants, found), graph.radicals.has(radical)
  claim never panics except ["deep recursion"]
  claim found.follows(old found), are_tips_done(graph, @wants, found, radical)

  var sides = u8(0)
  for number, side in Side.all {
    invariant every each: Side {
      has(sides, Int(each))
        == (Int(each) < number
          and halves_have(graph, @wants, radical.node, spots.enter(0, each), @all))
    }

    proof tables_are_right(0, :anywhere, side)
    proof from_nothing(graph, @wants, radical.node, spots.enter(0, side), @all)
    supply = @supply_inside(graph, radical.node, inner_spots[Int(side)].0, only_nothing)
    if @is_met(supply) { sides |= u8(1) << number }
  }

  proof graph.names_rise(radical.tips.start, radical.tips.end)

  prove every tip in Int(radical.tips.start)..radical.tips.end {
    if best.is_on(graph.labels[tip], sides) == 1 { is_match(graph, @wants, tip) }
  } by {
    graph.halves_are_parts(tip)
    put_together(graph, @wants, tip, 0, @all, 0)
  }

  if sides != 0 {
    found.offer_sorted(graph.labels[radical.tips.start..radical.tips.end], sides)
  }
}

// Searches the run of each part in a list, until those that are left have too many strokes.
inline fn Request.climb_each(self, graph: Forest, list: Span, missing: Wants, edit found: Best) {
  proved require @is_for(graph),
    collects_matches(graph, @wants, found),
    @may_climb(graph, list, missing)
  proved require forest.is_in_order(graph.labels, list.start, list.end)
  claim never panics except ["deep recursion"]
  claim found.follows(old found)
  claim every base in Int(list.start)..list.end { is_topped(graph, @wants, found, base, missing) }

  var strokes = 0
  for at in 0..max_wants {
    invariant strokes == weight_of_first(graph, @wants, missing, at)

    strokes += Int(@strokes[at]) * ((missing >> at) & 1)
  }

  proof graph.names_rise(list.start, list.end)
  for start in list.start..list.end by batch_size {
    invariant every base in Int(list.start)..min(start, list.end) {
      is_topped(graph, @wants, found, base, missing)
    }

    if not found.has_room_for(strokes + forest.strokes_of(graph.labels[start])) { return }
    @climb(graph, Span { start, end: min(start + batch_size, list.end) }, missing, edit found)
  }
}

const batch_size = 64

// Offers the matches in some parts' runs, given the pieces that those parts can't supply.
simd fn Request.climb(self, graph: Forest, bases: Span, missing: Wants, edit found: Best) {
  proved require @is_for(graph),
    collects_matches(graph, @wants, found),
    @may_climb(graph, bases, missing)
  claim never panics except ["deep recursion"]
  claim terminates
  claim found.follows(old found)
  claim every base in Int(bases.start)..bases.end {
    is_climbed(graph, @wants, found, base, missing)
  }

  decreases 3 * missing + 2

  if missing == 0 {
    for base in Int(bases.start)..bases.end {
      invariant found.follows(old found)
        and every each in Int(bases.start)..base { is_climbed(graph, @wants, found, each, missing) }

      @offer(graph, base, edit found)
    }

    return found.tighten()
  }

  if missing & @never_radicals != 0 {
    proof @is_hopeless(graph, missing)
    return
  }

  runs = graph.runs[bases.start..bases.end]
  var scan = Scan {}
  while scan.run < runs.size {
    invariant found.follows(old found)
      and scan.resume < forest.max_nodes
      and scan.done.end <= graph.labels.size

    // The links that the scan skips were dealt with by a climb from further down.
    invariant are_dealt_with(graph, @wants, found, scan.done, missing)
    invariant every link in 0..graph.labels.size {
      is_scanned(graph, @wants, found, runs, missing, scan, link)
    }

    decreases (runs.size - scan.run, forest.max_nodes - scan.resume)

    spec earlier = found
    @scan_for(graph, runs, missing, edit scan)
    for index in 0..scan.count {
      invariant keeps_settled(graph, @wants, found, earlier, missing)
        and scan.done.end <= graph.labels.size
        and are_dealt_with(graph, @wants, found, scan.done, missing)
      invariant every i in 0..index {
        every link in 0..graph.labels.size {
          if scan.sightings[i].has(link) { is_settled(graph, @wants, found, link, missing) }
        }
      }

      @follow(graph, proof_only(bases), scan.sightings[index], missing, edit scan.done, edit found)
    }

    spec untrimmed = found
    found.tighten()
    proof stays_dealt_with(graph, @wants, found, untrimmed, missing)
  }

  prove every base in Int(bases.start)..bases.end {
    is_climbed(graph, @wants, found, base, missing)
  } by {
    prove every link in graph.runs[base].start + 1..graph.runs[base].end {
      is_settled(graph, @wants, found, link, missing)
    } by {
      prove is_scanned(graph, @wants, found, runs, missing, scan, link)
    }

    prove every node in 0..graph.labels.size {
      if graph.is_on(node, base)
          and is_match(graph, @wants, node)
          and could_supply(graph, @wants, base, node, missing) {
        found.covers(graph.label(node))
      }
    } by {
      run_is_climbed(graph, @wants, found, base, missing, node)
    }
  }
}

// Follows the links of one sighting. `done` has links that there's no need to follow again.
inline fn Request.follow(
  self,
  graph: Forest,
  bases: ProofOnly<Span>,
  sighting: Sighting,
  missing: Wants,
  edit done: Span,
  edit found: Best,
) {
  proved require @is_for(graph),
    collects_matches(graph, @wants, found),
    @may_climb(graph, bases, missing),
    missing != 0
  proved require scans.is_in_runs(sighting, graph.runs[bases.start..bases.end])
  proved require done.end <= graph.labels.size, are_dealt_with(graph, @wants, found, done, missing)
  claim never panics except ["deep recursion"]
  claim keeps_settled(graph, @wants, found, old found, missing),
    done.end <= graph.labels.size,
    are_dealt_with(graph, @wants, found, done, missing)
  claim every link in 0..graph.labels.size {
    if sighting.has(link) { is_settled(graph, @wants, found, link, missing) }
  }

  claim terminates
  decreases 3 * missing + 1

  prove every link in Int(sighting.start)..sighting.start + forest.window {
    if sighting.has(link) { @may_follow(graph, link, missing) }
  } by {
    prove every base in Int(bases.start)..bases.end {
      if scans.is_inside(graph.runs[base], link) { @may_follow(graph, link, missing) }
    } by {
      @is_above(graph, bases, base, link, missing)
    }
  }

  var links = sighting.links
  while links != 0 {
    invariant every link in 0..graph.labels.size {
      if sighting.has(link) {
        Sighting { ..sighting, links }.has(link) or is_settled(graph, @wants, found, link, missing)
      }
    }

    decreases links

    at = Int(sighting.start) + links.trailing_zeros()
    prove every k in 0..32 {
      (((links & (links - 1)) >> k) & 1 == 1)
        == ((links >> k) & 1 == 1 and k != links.trailing_zeros())
    }

    links &= links - 1
    spec earlier = found
    @follow_link(graph, at, missing, edit done, edit found)
    proof stays_dealt_with(graph, @wants, found, earlier, missing)
  }
}

inline fn Request.follow_link(
  self,
  graph: Forest,
  at: Size,
  missing: Wants,
  edit done: Span,
  edit found: Best,
) {
  proved require @is_for(graph),
    collects_matches(graph, @wants, found),
    @may_follow(graph, at, missing)
  proved require done.end <= graph.labels.size, are_dealt_with(graph, @wants, found, done, missing)
  claim never panics except ["deep recursion"]
  claim found.follows(old found), is_settled(graph, @wants, found, at, missing)
  claim done.end <= graph.labels.size, are_dealt_with(graph, @wants, found, done, missing)
  claim terminates
  decreases 3 * missing

  prove at < graph.labels.size and graph.has_room(graph.labels.size)
  node = graph.link(at)
  if graph.labels[node] >= found.bound {
    proof too_late(graph, @wants, found, node, missing)
    return
  }

  left = @left_after(proof_only(graph), node, missing)
  if left == missing or (done.start <= at) & (at < done.end) { return }
  if graph.is_part(node) {
    done = graph.runs[node]
    if left == 0 {
      @offer(graph, node, edit found)
    } else {
      @climb(graph, Span { start: u32(node), end: u32(node) + 1 }, left, edit found)
    }

    prove every link in Int(done.start)..done.end {
      is_dealt_with(graph, @wants, found, graph.link_at(link), missing)
    } by {
      run_is_dealt_with(graph, @wants, found, node, missing, left, graph.link_at(link))
    }
  } else {
    if left == 0 { @offer_tip(graph, at, node, edit found) }
    proof tip_is_dealt_with(graph, @wants, found, node, missing, left)
    proof stays_dealt_with(graph, @wants, found, old found, missing)
  }
}

// Returns the pieces that are still missing after a node's radical. That's one copy of itself, but
// may hold any number of what's inside it.
inline fn Request.left_after(self, graph: ProofOnly<Forest>, node: Node, missing: Wants) -> Wants {
  proved require @is_for(graph),
    node < graph.labels.size,
    @may_follow(graph, graph.place(node), missing)
  claim is_left(graph, @wants, node, missing, result), result <= missing, result & @all == result
  claim if @is_plain and result != missing { has_anywhere(graph, @wants, node, @all & ~result) }

  own = @with_radical_of(node) & missing
  left = missing & ~(own & (0 -% own)) & ~@held_by(node)
  prove every k in 0..8 {
    has(own, k) == (has(missing, k) and node_of(@wants, k) == graph.radical(node))
  }

  prove every k in 0..8 {
    has(left, k) == (has(missing, k) and k != own.trailing_zeros() and not has(@held_by(node), k))
  } by bits

  proof @leaves_enough(graph, node, missing, own, left)
  proof if @is_plain and left != missing {
    graph.halves_are_parts(node)
    k = own.trailing_zeros()
    prove @held_by(node) == 0 and own != 0 and has(own, k) and k < @wants.size
    prove @all & ~left == only(k) | (@all & ~missing)
    radical_is_added(graph, @wants, node, @all & ~missing, k)
  }

  left
}

// Goes on looking for links whose radicals may have a missing piece.
inline fn Request.scan_for(self, graph: Forest, runs: [Span], missing: Wants, edit scan: Scan) {
  proved require @is_for(graph),
    missing != 0,
    missing & @all == missing,
    scan.can_go_on(runs),
    every run in runs { run.end <= graph.labels.size }
  claim never panics
  claim scan.follows(old scan, @filter_for(missing), graph.link_highs, runs)
  claim every link in 0..graph.labels.size {
    if is_worth_a_look(graph, @wants, graph.link_at(link), missing) {
      @filter_for(missing).passes(graph.link_highs[link])
    }
  }

  prove every link in 0..graph.labels.size { graph.link_highs[link] == graph.link_at(link) / 4 }
  prove every link in 0..graph.labels.size {
    every k in 0..max_wants {
      if is_worth_a_look(graph, @wants, graph.link_at(link), missing)
          and has(missing, k)
          and copies_in(graph, graph.radical(graph.link_at(link)), node_of(@wants, k)) > 0 {
        @filter_for(missing).passes(graph.link_highs[link])
      }
    }
  } by {
    @filter_passes(graph, graph.link_at(link), missing, k)
  }

  if not @held.is_empty() {
    return scan.by_table(graph.link_highs, runs, @held, missing | is_wanted)
  }

  // Only the last piece to be found can be a tip's radical.
  first = missing.trailing_zeros()
  rest = missing & (missing -% 1)
  if rest & (rest -% 1) == 0 {
    other = if rest == 0 { @tips.highs[first] } else { @parts.highs[rest.trailing_zeros()] }
    scan.for_two(graph.link_highs, runs, @parts.highs[first], other)
  } else {
    scan.for_some(graph.link_highs, runs, @parts.highs, missing)
  }
}

// Offers the nodes of a part's run that meet the request. All of them do if it's plain.
simd fn Request.offer(self, graph: Forest, base: Size, edit found: Best) {
  proved require @is_for(graph),
    collects_matches(graph, @wants, found),
    graph.whole_count <= base < graph.runs.size
  proved require not @is_plain or has_anywhere(graph, @wants, base, @all)
  claim never panics except ["deep recursion"]
  claim found.follows(old found)
  claim every node in 0..graph.labels.size {
    if graph.is_on(node, base) and is_match(graph, @wants, node) { found.covers(graph.label(node)) }
  }

  run = graph.runs[base]
  var last_part: Node = 0
  for at in Int(run.start)..run.end {
    invariant @is_plain or at == run.start or last_part == graph.link_at(graph.last_part(at - 1))
    invariant every link in Int(run.start)..at {
      if is_match(graph, @wants, graph.link_at(link)) {
        found.covers(graph.label(graph.link_at(link)))
      }
    }

    prove at < graph.labels.size and graph.has_room(graph.labels.size)
    node = graph.link(at)
    proof {
      graph.runs_grow(base, node)
      match_is_split(graph, @wants, node)
      if @is_plain { stem_is_kept(graph, @wants, base, node, @all) }
      if node >= graph.runs.size { graph.stem_of_tip(node) }
      prove graph.last_part(at) == if node < graph.runs.size { at } else { graph.last_part(at - 1) }
    }

    label = graph.labels[node]
    var stem = last_part
    if not @is_plain and graph.is_part(node) { (stem, last_part) = (graph.stems[node], node) }
    if not found.wants(label) { continue }
    if @is_plain or @is_met(@supply_of(graph, node, stem, 0, only_nothing)) { found.add(label) }
  }
}

// Does the same for a tip whose radical is needed, since its stems lack the missing pieces.
inline fn Request.offer_tip(self, graph: Forest, at: Size, tip: Node, edit found: Best) {
  proved require @is_for(graph),
    collects_matches(graph, @wants, found),
    at < graph.labels.size,
    tip == graph.link_at(at),
    tip >= graph.runs.size
  proved require not @is_plain or has_anywhere(graph, @wants, tip, @all)
  claim never panics except ["deep recursion"]
  claim found.follows(old found)
  claim if is_match(graph, @wants, tip) {
    found.covers(graph.label(tip)) or is_idle(graph, @wants, tip)
  }

  label = graph.labels[tip]
  if not @is_plain {
    spot = inner_spots[forest.side_of(label)].0
    if @held.is_empty() and @radical_choices(proof_only(graph), tip, spot) == 0 {
      proof @is_idle_tip(graph, tip)
      return
    }

    proof match_is_split(graph, @wants, tip)
    if not @is_met(@supply_of(graph, tip, graph.stem_at(at), 0, only_nothing)) { return }
  }

  found.add(label)
}
