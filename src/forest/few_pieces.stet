// Finds the characters that have from two to six pieces.
//
// A character is a stack of radicals on a stem. The lowest of its wanted pieces is either a stem,
// or in a radical whose upward list leads to one. The others are then in radicals in that stem's
// run, and since a link tells its radical, most runs are ruled out by one vector comparison.

part request, supplies, proofs/supplies

import ../layout { Side }
import ../spots { Position, Spot, spot_count }
import ./best { Best }
import ./forest { Forest, Node, Radical, Span }
import ./scans { Highs, Scan }

pub simd fn find(graph: Forest, wants: [Want], edit found: Best) {
  require 2 <= wants.size <= max_wants
  proved require graph.is_sound()

  request = Request(graph, wants)
  for at, want in wants {
    if wants[..at].any(earlier => earlier.node == want.node) { continue }
    others = request.all & ~(u8(1) << at)
    if others & request.never_radicals != 0 { continue }
    request.climb(graph, graph.runs[want.node..][..1], others, edit found)
    request.climb_each(graph, graph.as_radical(want.node).parts, others, edit found)
  }

  if not request.held.is_empty() { request.climb_from_holders(graph, wants, edit found) }
}

// Searches from each radical that has some of the pieces inside it.
fn Request.climb_from_holders(self, graph: Forest, wants: [Want], edit found: Best) {
  proved require graph.is_sound()

  var inside = List.filled(graph.radicals.size, u8(0))
  for at, want in wants {
    for holder in graph.holders_of(want.node) { inside[holder.radical] |= u8(1) << at }
  }

  for want in wants {
    for holder in graph.holders_of(want.node) {
      missing = @all & ~replace(edit inside[holder.radical], 0)
      if missing == @all { continue }
      radical = graph.radicals[holder.radical]
      @climb_each(graph, radical.parts, missing, edit found)
      if missing != 0 { continue }

      // A tip whose stem has any of the pieces is reached through that stem.
      var sides = u8(0)
      for side in 0..Side.all.size {
        supply = @supply_inside(graph, radical.node, inner_spots[side].0, only_nothing)
        if @is_met(supply) { sides |= u8(1) << side }
      }

      if sides != 0 {
        found.offer_sorted(graph.labels[radical.tips.start..radical.tips.end], sides)
      }
    }
  }
}

// Searches the run of each part in a list, until those that are left have too many strokes.
inline fn Request.climb_each(self, graph: Forest, list: Span, missing: Wants, edit found: Best) {
  var strokes = 0
  for at in 0..max_wants { strokes += Int(@strokes[at]) * ((missing >> at) & 1) }
  for first in Int(list.start)..list.end by batch_size {
    if not found.has_room_for(strokes + forest.strokes_of(graph.labels[first])) { return }
    @climb(graph, graph.runs[first..min(first + batch_size, list.end)], missing, edit found)
  }
}

const batch_size = 64

// Offers the matches in some stems' runs, given the pieces that the stems can't supply.
// allow(may-not-terminate): each level has fewer pieces missing
simd fn Request.climb(self, graph: Forest, runs: [Span], missing: Wants, edit found: Best) {
  if missing == 0 {
    for run in runs { @offer(graph, run.start, run.end, edit found) }
    return found.tighten()
  }

  if missing & @never_radicals != 0 { return }
  var scan = Scan {}
  while scan.run < runs.size {
    @scan_for(graph, runs, missing, edit scan)
    for sighting in scan.sightings[..scan.count] {
      var links = sighting.links
      while links != 0 {
        at = sighting.start + u32(links.trailing_zeros())
        links &= links - 1
        node = graph.link(at)
        if graph.labels[node] >= found.bound { continue }

        // A radical is one copy of itself, but may hold any number of what's inside it.
        own = @with_radical_of(node) & missing
        left = missing & ~(own & (0 -% own)) & ~(@held.get(node / 4) else 0)
        if left == missing or (scan.done.start <= at) & (at < scan.done.end) { continue }
        if graph.is_part(node) {
          scan.done = graph.runs[node]
          if left == 0 {
            @offer(graph, at, scan.done.end, edit found)
          } else {
            @climb(graph, graph.runs[node..node + 1], left, edit found)
          }
        } else if left == 0 {
          @offer_tip(graph, at, node, edit found)
        }
      }
    }

    found.tighten()
  }
}

// Goes on looking for links whose radicals may have a missing piece.
inline fn Request.scan_for(self, graph: Forest, runs: [Span], missing: Wants, edit scan: Scan) {
  if not @held.is_empty() {
    return scan.by_table(graph.link_highs, runs, @held, missing | is_wanted)
  }

  // Only the last piece to be found can be a tip's radical.
  first = missing.trailing_zeros()
  rest = missing & (missing -% 1)
  if rest & (rest -% 1) == 0 {
    other = if rest == 0 { @tips.highs[first] } else { @parts.highs[rest.trailing_zeros()] }
    scan.for_two(graph.link_highs, runs, @parts.highs[first], other)
  } else {
    scan.for_some(graph.link_highs, runs, @parts.highs, missing)
  }
}

// Offers the nodes of a run that meet the request. All of them do if it's plain.
simd fn Request.offer(self, graph: Forest, start: Size, end: Size, edit found: Best) {
  var last_part: Node = 0
  for at in start..end {
    node = graph.link(at)
    label = graph.labels[node]
    var stem = last_part
    if not @is_plain and graph.is_part(node) { (stem, last_part) = (graph.stems[node], node) }
    if not found.wants(label) { continue }
    if @is_plain or @is_met(@supply_of(graph, node, stem, 0, only_nothing)) { found.add(label) }
  }
}

// Does the same for a tip whose radical is needed.
inline fn Request.offer_tip(self, graph: Forest, at: Size, tip: Node, edit found: Best) {
  label = graph.labels[tip]
  if not @is_plain {
    spot = inner_spots[forest.side_of(label)].0
    if @held.is_empty() and @with_radical_of(tip) & @fitting[spot] == 0 { return }
    if not @is_met(@supply_of(graph, tip, graph.stem_at(at), 0, only_nothing)) { return }
  }

  found.add(label)
}
