// Finds the characters that have more than six pieces. A search for six of them leaves few
// characters or none, and `matcher` decides on those.

import ../layout { Part, Side }
import ../matcher { Matcher, Request, State }
import ../meaning
import ../search { Piece }
import ./best { Best }
import ./few_pieces { Want, max_wants }
import ./forest { Forest, Label, Node }
import ./tables { table_of }

pub fn find(graph: Forest, pieces: [Piece], wants: [Want], edit found: Best) {
  spec table = table_of(graph)
  proved require graph.is_sound(),
    wants.size > max_wants,
    tables.stand_for(graph, wants, pieces),
    tables.collects_just_matches(graph, pieces, found)
  claim never panics except ["deep recursion"]
  claim terminates
  claim found.follows(old found), tables.has_offered_all(graph, pieces, found)

  labels = likely_labels(graph, pieces, wants)
  if labels.is_empty() { return }

  var may_match = List.filled(1 << 15, false)
  for at, label in labels {
    invariant every each in labels[..at] { may_match[bucket_of(each)] }

    may_match[bucket_of(label)] = true
  }

  var judge = Judge(pieces)
  for at in 0..graph.labels.size {
    invariant found.follows(old found) and judge.is_for(graph, pieces)
    invariant every link in 0..at {
      if meaning.has(table, graph.link_at(link), 0, pieces) {
        found.covers(graph.label(graph.link_at(link)))
      }
    }

    node = graph.link(at)
    label = graph.labels[node]
    if not may_match[bucket_of(label)] or not found.wants(label) { continue }
    state = judge.of_node(graph, proof_only(pieces), node, graph.stem_at(at))
    proof judge.request.decides(judge.states.reach(state), table, node)
    if judge.states.is_match(state) { found.add(label) }
    found.tighten()
  }

  prove every node in 0..graph.labels.size { graph.link_at(graph.place(node)) == node }
}

inline fn bucket_of(label: Label) -> Size {
  claim result < 1 << 15

  forest.bucket_of(label, 1 << 15)
}

// Returns the labels of the characters that have the last six pieces.
fn likely_labels(graph: Forest, pieces: [Piece], wants: [Want]) -> List<Label> {
  spec table = table_of(graph)
  proved require graph.is_sound(), wants.size > max_wants, tables.stand_for(graph, wants, pieces)
  claim never panics except ["deep recursion"]
  claim every node, label in graph.labels {
    if meaning.has(table, node, 0, pieces) and forest.is_named(label) { result.has(label) }
  }

  start = wants.size - max_wants
  prove every node in 0..table.size {
    if meaning.has(table, node, 0, pieces) { few_pieces.is_match(graph, wants[start..], node) }
  } by {
    tables.has_few(graph, wants[start..], pieces[start..], pieces[..start], node)
  }

  var likely = Best(none, proof_only(graph.labels))

  few_pieces.find(graph, wants[start..], edit likely)
  likely.sorted()
}

type Judge {
  request: ProofOnly<Request>,
  kinds: List<Piece>,
  states: Matcher,
  known: Map<Node, State> = Map(),
}

spec fn Judge.is_for(self, graph: Forest, pieces: [Piece]) -> Bool {
  @request.is_valid()
    and @request.pieces == pieces
    and @request.kinds == @kinds
    and @states.is_valid()
    and @states.wanted() == @request.copies
    and every node, state in @known { @knows(graph, node, state) }
}

spec fn Judge.knows(self, graph: Forest, node: Int, state: State) -> Bool {
  state < @states.count()
    and @request.means(
      @states.reach(state),
      table_of(graph),
      @request.all_of(table_of(graph), node),
    )
}

fn Judge.new(pieces: [Piece]) -> Judge {
  claim never panics
  claim every graph: Forest { result.is_for(graph, pieces) }

  (kinds, copies) = matcher.kinds_of(pieces)
  Judge { request: proof_only(Request { pieces, kinds, copies }), kinds, states: Matcher(copies) }
}

// Returns a node's state. An unsplit one has no stem, so any will do.
fn Judge.of_node(
  edit self,
  graph: Forest,
  pieces: ProofOnly<List<Piece>>,
  node: Node,
  stem: Node,
) -> State {
  spec table = table_of(graph)
  proved require graph.has_graph(),
    @is_for(graph, pieces),
    node < graph.labels.size,
    stem == graph.stem(node)
  claim never panics except ["deep recursion"]
  claim terminates
  claim @is_for(graph, pieces),
    @request == old @request,
    @states.follows(old @states),
    @knows(graph, node, result)
  decreases 2 * graph.strokes(node)

  proof graph.halves_are_parts(node)
  label = graph.labels[node]
  name: Char? = if forest.is_named(label) { forest.name_of(label) } else { none }
  prove name == table[node].name
  if node < graph.whole_count {
    return @states.state_of(@request, proof_only(table), proof_only(node), @kinds, name, [], [])
  }

  side = Side.all[forest.side_of(label)]
  of_radical = @of_part(graph, pieces, graph.radical_of(node))
  of_stem = @of_part(graph, pieces, stem)
  known = [of_radical, of_stem]
  halves = [Part { node: 0, side }, Part { node: 1, side: side.opposite() }]
  prove @states.are_parts(@request, table, node, halves, known)
  @states.state_of(@request, proof_only(table), proof_only(node), @kinds, name, halves, known)
}

// allow(deep-input): each level has fewer strokes, and a node has at most 255
fn Judge.of_part(edit self, graph: Forest, pieces: ProofOnly<List<Piece>>, node: Node) -> State {
  proved require graph.has_graph(), @is_for(graph, pieces), node < graph.runs.size
  claim never panics except ["deep recursion"]
  claim terminates
  claim @is_for(graph, pieces),
    @request == old @request,
    @states.follows(old @states),
    @knows(graph, node, result)
  decreases 2 * graph.strokes(node) + 1

  if @known.get(node) is some(state) { return state }
  state = @of_node(graph, pieces, node, graph.stems[node])
  @known[node] = state
  state
}
