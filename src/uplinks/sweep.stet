// Answers a request in version 1, by sweeping up the graph from the wanted pieces.
//
// Nodes are visited in the order of their numbers, and only if a wanted piece is somewhere in them.
// Each passes what it can supply to its parents, which come later. That's also the order of the
// results, so nothing is sorted, and the sweep stops as soon as it has enough.

part proofs/sweep

import ../matcher { Matcher, Request, Scope, State }
import ../meaning { Node }
import ../search { Match, Piece, UnknownPiece }
import ../tallies
import ./uplinks { Entry, Link, Uplinks }

// A piece that's asked for, and how many times.
type Want { piece: Piece, node: Size, copies: Size }

pub fn find(graph: Uplinks, pieces: [Piece], limit: Size?) -> List<Match> fails UnknownPiece {
  spec table = graph.table()
  proved require graph.is_sound()
  claim never panics
  claim terminates
  claim if succeeds and limit is some(most) { result.size <= most }
  claim if succeeds { meaning.is_answer(table, pieces, limit, result) }
  claim succeeds == every piece in pieces { meaning.is_listed(table, piece.character) }

  (wants, asked) = look_up(graph, pieces)
  var matches = List<Match>()
  if limit == 0 { return matches }

  proof uplinks.is_a_table(graph.entries)
  var sweep = Sweep(graph, proof_only(pieces), wants)
  loop {
    invariant sweep.is_for(graph, pieces) and matches.size < (limit else matches.size + 1)

    // The list is the full answer, as far as the sweep has come.
    invariant are_matches_before(table, pieces, sweep.passed, matches)
    decreases table.size - sweep.passed

    spec passed = sweep.passed
    node = sweep.next_match(graph, proof_only(pieces)) else return matches
    proof meaning.no_stroke_counts_twice(table, node, 0, pieces)
    (character, strokes) = graph.describe(node) else continue
    found = Match { character, remaining: Size(strokes - asked) }
    proof comes_next(graph.entries, pieces, passed, matches, node, found)
    matches.push(found)
    if limit == matches.size { return matches }
  }
}

// Returns the pieces without repeats and in order of their nodes, and the strokes of them all.
fn look_up(graph: Uplinks, pieces: [Piece]) -> (List<Want>, i128) fails UnknownPiece {
  spec table = graph.table()
  proved require graph.is_sound()
  claim never panics
  claim succeeds == every piece in pieces { meaning.is_listed(table, piece.character) }
  claim if succeeds {
    are_wants(table, pieces, result.0)
      and result.1 == meaning.strokes_asked(table, pieces)
      and result.1 >= 0
  }

  proof uplinks.is_a_table(graph.entries)
  var wants = Map<Piece, Want>(), asked: i128 = 0
  for at, piece in pieces {
    invariant asked == meaning.strokes_asked(table, pieces[..at]) and 0 <= asked <= at << 32
    invariant every each in pieces[..at] { wants.has(each) }
    invariant every each, want in wants {
      want.piece == each and is_want(table, pieces[..at], want)
    }

    (node, strokes) = graph.find(piece.character)
      else fail UnknownPiece { character: piece.character }
    proof meaning.has_its_strokes(table, node)
    wants[piece] = Want { piece, node, copies: (wants.get(piece)?.copies else 0) + 1 }
    asked += strokes
  }

  var in_order = wants.values()
  prove in_order.all_distinct(want => want.piece) and every piece in pieces {
    any want in in_order { want.piece == piece }
  }

  in_order.sort_by_int(want => want.node)
  (in_order, asked)
}

type Sweep {
  wants: [Want],
  next_want: Size = 0,
  states: Matcher,
  from_parts: List<State>,
  due: List<u64>,  // a bit for each node that's still to be visited
  word: Size = 0,  // where the first of those may be

  // The nodes before this one have all passed on what they supply.
  passed: ProofOnly<Int> = proof_only(0),
}

fn Sweep.new(graph: Uplinks, pieces: ProofOnly<List<Piece>>, wants: [Want]) -> Sweep {
  proved require graph.is_sound(), are_wants(graph.table(), pieces, wants)
  claim never panics
  claim result.is_for(graph, pieces), result.passed == 0

  var due = List.filled(graph.node_count().ceil_div(64), u64(0))
  for at, want in wants {
    invariant every node in graph.entries.size..64 * due.size { not is_marked(due, node) }
    invariant every each in wants[..at] { is_marked(due, each.node) }

    mark(edit due, want.node)
  }

  if wants.is_empty() {
    for node in 0..graph.node_count() {
      invariant every each in 0..64 * due.size {
        if each < node {
          is_marked(due, each)
        } else {
          each < graph.entries.size or not is_marked(due, each)
        }
      }

      mark(edit due, node)
    }
  }

  states = Matcher(wants.map(want => want.copies))
  proof wants_are_a_request(graph.table(), pieces, wants)
  prove every node in 0..graph.entries.size {
    states.means(
      request_of(pieces, wants),
      graph.table(),
      Scope { node, parts: 0, kinds: 0 },
      matcher.empty,
    )
  } by {
    states.starts(request_of(pieces, wants), graph.table(), node)
  }

  Sweep { wants, states, from_parts: List.filled(graph.node_count(), matcher.empty), due }
}

// Returns the next node that has all the wanted pieces.
inline fn Sweep.next_match(edit self, graph: Uplinks, pieces: ProofOnly<List<Piece>>) -> Size? {
  spec table = graph.table()
  proved require @is_for(graph, pieces)
  claim never panics
  claim terminates
  claim if result is some(node) {
    @is_for(graph, pieces)
      and old @passed <= node
      and @passed == node + 1
      and meaning.has(table, node, 0, pieces)
  }

  claim every node in old @passed..(result else table.size) {
    not meaning.has(table, node, 0, pieces)
  }

  while @word < @due.size {
    invariant @is_for(graph, pieces) and @passed >= old @passed
    invariant every node in old @passed..@passed { not meaning.has(table, node, 0, pieces) }
    decreases (@due.size - @word, table.size - @passed)

    bits = @due[@word]
    if bits == 0 {
      @word += 1
      continue
    }

    node = 64 * @word + bits.trailing_zeros()
    prove is_marked(@due, node) and every each in 0..node { not is_marked(@due, each) }
    proof @passes_over(graph, pieces, node)
    @passed = proof_only(node)
    if @visit(graph, pieces, node) { return node }
  }

  proof @passes_over(graph, pieces, table.size)
  none
}

// Passes what a node supplies to its parents, and returns whether it's a match.
inline fn Sweep.visit(
  edit self,
  graph: Uplinks,
  pieces: ProofOnly<List<Piece>>,
  node: Size,
) -> Bool {
  spec table = graph.table()
  proved require @is_for(graph, pieces), @passed == node, node < table.size, @word == node / 64
  claim never panics
  claim terminates
  claim @is_for(graph, pieces),
    @passed == node + 1,
    @word == old @word,
    @due.size == (old @due).size,
    result == meaning.has(table, node, 0, pieces)

  spec request = request_of(pieces, @wants)
  spec links = graph.entries[node].links
  proof uplinks.is_a_table(graph.entries)
  state = @state_of(graph, pieces, node)
  proof request.decides(@states.reach(state), table, node)
  is_match = @states.is_match(state)
  unmark(edit @due, node)

  var parents = graph.parents(node)
  spec var done = 0
  while parents.next(proof_only(links[done..])) is some((parent, side)) {
    invariant 0 <= done <= links.size and parents.are(links[done..])
    invariant @states.is_for(request)
      and @states.means(request, table, request.all_of(table, node), state)
    invariant @from_parts.size == table.size and @has_marks(table.size, node + 1)
    invariant every each in node + 1..table.size {
      @states.means(request, table, scope_at(graph.entries, node, done, each), @from_parts[each])
    }

    decreases links.size - done

    proof link_is_next_part(graph.entries, node, done)
    @from_parts[parent] = @states.take_part(
      proof_only(request),
      proof_only(table),
      proof_only(scope_at(graph.entries, node, done, parent)),
      @from_parts[parent],
      state,
      side,
    )
    mark(edit @due, parent)
    spec done += 1
  }

  @passed = proof_only(node + 1)
  is_match
}

// Returns a node's state, which is that from its parts, unless it's a wanted piece itself.
inline fn Sweep.state_of(
  edit self,
  graph: Uplinks,
  pieces: ProofOnly<List<Piece>>,
  node: Size,
) -> State {
  spec table = graph.table()
  spec request = request_of(pieces, old @wants)
  proved require @is_for(graph, pieces), @passed == node, node < table.size, meaning.is_table(table)
  claim never panics
  claim terminates
  claim @states.follows(old @states),
    @states.means(request, table, request.all_of(table, node), result),
    @has_wants_from(node + 1)
  claim @next_want >= old @next_want,
    @wants == old @wants,
    @from_parts == old @from_parts,
    @due == old @due,
    @word == old @word

  spec parts = meaning.part_count(table, node)
  var state = @from_parts[node]
  proof request.skips(@states.reach(state), table, Scope { node, parts, kinds: 0 }, @next_want)
  while @wants.get(@next_want) is some(want) and want.node == node {
    invariant @states.follows(old @states)
      and @states.means(request, table, Scope { node, parts, kinds: @next_want }, state)

    state = @states.take_whole(
      proof_only(request),
      proof_only(table),
      proof_only(Scope { node, parts, kinds: @next_want }),
      state,
      @next_want,
      want.piece.position,
    )
    @next_want += 1
  }

  proof request.skips(
    @states.reach(state),
    table,
    Scope { node, parts, kinds: @next_want },
    @wants.size,
  )
  state
}

inline fn mark(edit bits: [u64], node: Size) {
  claim every each in 0..64 * bits.size {
    is_marked(bits, each) == (each == node or is_marked(old bits, each))
  }

  bits[node / 64] |= u64(1) << (node % 64)
}

inline fn unmark(edit bits: [u64], node: Size) {
  claim every each in 0..64 * bits.size {
    is_marked(bits, each) == (each != node and is_marked(old bits, each))
  }

  bits[node / 64] &= ~(u64(1) << (node % 64))
}
