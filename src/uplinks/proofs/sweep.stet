// Why a sweep that visits only the nodes above the wanted pieces meets every match, in order.

part of sweep

spec fn is_want(table: [Node], pieces: [Piece], want: Want) -> Bool {
  want.node < table.size
    and table[want.node].name == want.piece.character
    and want.copies > 0
    and want.copies == pieces.count_of(want.piece)
}

spec fn are_wants(table: [Node], pieces: [Piece], wants: [Want]) -> Bool {
  (every want in wants { is_want(table, pieces, want) })
    and (every piece in pieces {
      any want in wants { want.piece == piece }
    })
    and every j in 0..wants.size {
      every i in 0..j {
        wants[i].node <= wants[j].node and wants[i].piece != wants[j].piece
      }
    }
}

spec fn request_of(pieces: [Piece], wants: [Want]) -> Request {
  opaque

  claim result.pieces == pieces,
    result.copies == wants.map(want => want.copies),
    result.kinds.size == wants.size
  claim every at, want in wants { result.kinds[at] == want.piece }

  Request { pieces, kinds: wants.map(want => want.piece), copies: wants.map(want => want.copies) }
}

proof fn wants_are_a_request(table: [Node], pieces: [Piece], wants: [Want]) {
  require are_wants(table, pieces, wants)
  claim request_of(pieces, wants).is_valid()
}

spec fn is_marked(bits: [u64], node: Int) -> Bool {
  0 <= node < 64 * bits.size and (bits[node / 64] >> (node % 64)) & 1 == 1
}

// The parts that a parent has been given by the nodes before one, and by that one's first few
// links.
spec fn scope_at(entries: [Entry], node: Int, done: Int, parent: Int) -> Scope {
  links = entries.get(node)?.links else []
  Scope {
    node: parent,
    parts: uplinks.parts_among(entries, node, parent).size
      + uplinks.parts_from(links[..done.clamp(0, links.size)], node, parent).size,
    kinds: 0,
  }
}

spec fn scope_before(entries: [Entry], node: Int, parent: Int) -> Scope {
  Scope { node: parent, parts: uplinks.parts_among(entries, node, parent).size, kinds: 0 }
}

proof fn link_is_next_part(entries: [Entry], node: Int, done: Int) {
  require uplinks.are_entries(entries, entries.size),
    0 <= node < entries.size,
    0 <= done < entries[node].links.size

  spec link = entries[node].links[done]
  spec table = uplinks.table_of(entries)
  claim node < link.parent < entries.size
  claim table[link.parent].parts.get(scope_at(entries, node, done, link.parent).parts)
    == meaning.Part { node, side: link.side }
  claim meaning.is_smaller(table, node, link.parent)
  claim every parent in 0..entries.size {
    scope_at(entries, node, done + 1, parent).parts
      == scope_at(entries, node, done, parent).parts + Int(parent == link.parent)
  }

  uplinks.parts_come_in_turn(entries, node, done + 1, link.parent)
}

spec fn Sweep.is_for(self, graph: Uplinks, pieces: [Piece]) -> Bool {
  (table, request) = (graph.table(), request_of(pieces, @wants))
  graph.is_sound()
    and are_wants(table, pieces, @wants)
    and @states.is_for(request)
    and 0 <= @passed <= table.size
    and @from_parts.size == table.size
    and @has_wants_from(@passed)
    and @has_marks(table.size, @passed)
    and every node in @passed..table.size {
      @states.means(request, table, scope_before(graph.entries, @passed, node), @from_parts[node])
    }
}

spec fn Sweep.has_wants_from(self, node: Int) -> Bool {
  @next_want <= @wants.size and every at, want in @wants { (at < @next_want) == (want.node < node) }
}

// From some node on, just nodes that hold nothing are left unmarked, and none before it is marked.
spec fn Sweep.has_marks(self, node_count: Int, start: Int) -> Bool {
  @due.size == (node_count + 63) / 64
    and (every node in 0..64 * @due.size {
      not is_marked(@due, node) or max(start, 64 * @word) <= node < node_count
    })
    and (every want in @wants { want.node < start or is_marked(@due, want.node) })
    and every node, state in @from_parts {
      node < start or is_marked(@due, node) or (state == matcher.empty and not @wants.is_empty())
    }
}

// A node that holds nothing changes nothing in a parent.
proof fn Sweep.takes_nothing(
  self,
  request: Request,
  entries: [Entry],
  node: Int,
  done: Int,
  parent: Int,
  state: State,
) {
  spec table = uplinks.table_of(entries)

  require @states.is_for(request),
    uplinks.are_entries(entries, entries.size),
    0 <= node < parent < entries.size,
    0 <= done <= entries[node].links.size
  require @states.means(request, table, request.all_of(table, node), matcher.empty),
    @states.means(request, table, scope_before(entries, node, parent), state)

  claim @states.means(request, table, scope_at(entries, node, done, parent), state)

  decreases done

  if done == 0 { return }
  @takes_nothing(request, entries, node, done - 1, parent, state)
  link_is_next_part(entries, node, done - 1)
  link = entries[node].links[done - 1]
  if link.parent == parent {
    (reach, nothing) = (@states.reach(state), @states.reach(matcher.empty))
    reach.stays(nothing, link.side, request.copies)
    request.takes_part(
      reach,
      reach,
      nothing,
      table,
      parent,
      scope_at(entries, node, done - 1, parent).parts,
    )
  }
}

// The nodes that aren't marked needn't be visited, and don't match.
proof fn Sweep.passes_over(self, graph: Uplinks, pieces: [Piece], end: Int) {
  spec table = graph.table()
  spec request = request_of(pieces, @wants)

  require @is_for(graph, pieces),
    @passed <= end <= table.size,
    every node in @passed..end { not is_marked(@due, node) }

  claim every node in end..table.size {
    @states.means(request, table, scope_before(graph.entries, end, node), @from_parts[node])
  }

  claim every node in @passed..end { not meaning.has(table, node, 0, pieces) }

  decreases end

  if end == @passed { return }
  last = end - 1
  @passes_over(graph, pieces, last)
  uplinks.is_a_table(graph.entries)
  prove not is_marked(@due, last) and @from_parts[last] == matcher.empty and not @wants.is_empty()
  nothing = @states.reach(matcher.empty)
  request.decides(nothing, table, last)
  @states.has_empty()
  prove every node in end..table.size {
    @states.means(request, table, scope_before(graph.entries, end, node), @from_parts[node])
  } by {
    @takes_nothing(
      request,
      graph.entries,
      last,
      graph.entries[last].links.size,
      node,
      @from_parts[node],
    )
  }
}

// Whether a list has the matches that come before some node, and is ahead of any after that.
spec fn are_matches_before(table: [Node], pieces: [Piece], end: Int, list: [Match]) -> Bool {
  meaning.has_only_matches(table, pieces, list)
    and meaning.is_in_order(list)
    and (every at in 0..min(end, table.size) {
      if meaning.is_match(table, pieces, at) {
        any found in list { meaning.shows(table, pieces, at, found) }
      }
    })
    and every at in max(end, 0)..table.size {
      if table[at].name is not none {
        every found in list {
          meaning.order_of(found) < meaning.order_at(table, pieces, at)
        }
      }
    }
}

proof fn comes_next(
  entries: [Entry],
  pieces: [Piece],
  passed: Int,
  list: [Match],
  node: Int,
  found: Match,
) {
  spec table = uplinks.table_of(entries)

  require uplinks.are_entries(entries, entries.size),
    are_matches_before(table, pieces, passed, list),
    0 <= passed <= node
  require meaning.shows(table, pieces, node, found),
    every at in passed..node { not meaning.has(table, at, 0, pieces) }

  claim are_matches_before(table, pieces, node + 1, list + [found])
}
