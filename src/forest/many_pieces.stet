// Finds the characters that have more than six pieces. A search for six of them leaves few
// characters or none, and the general matcher decides on those.

import ../layout { Side }
import ../matcher { Matcher, State }
import ./best { Best }
import ./few_pieces { Want, max_wants }
import ./forest { Forest, Node }

pub fn find(graph: Forest, wants: [Want], edit found: Best) {
  proved require graph.is_sound()

  var likely = Best(none, proof_only(graph.labels))
  few_pieces.find(graph, wants.last_items(max_wants), edit likely)
  labels = likely.sorted()
  if labels.is_empty() { return }

  var may_match = List.filled(1 << 15, false)
  for label in labels { may_match[forest.bucket_of(label, may_match.size)] = true }

  var copies = Map<Want, Int>()
  for want in wants { copies.increment(want) }
  var judge = Judge { wants: copies.keys(), states: Matcher(copies.map((_, count) => Size(count))) }
  for at in 0..graph.labels.size {
    node = graph.link(at)
    label = graph.labels[node]
    if not may_match[forest.bucket_of(label, may_match.size)] { continue }
    if node < graph.whole_count or not found.wants(label) { continue }
    state = judge.of_halves(graph, node, graph.stem_at(at))
    if judge.states.is_match(state) { found.add(label) }
    found.tighten()
  }
}

type Judge { wants: List<Want>, states: Matcher, known: Map<Node, State> = Map() }

// allow(may-not-terminate): each half has fewer strokes than its node
fn Judge.of_halves(edit self, graph: Forest, node: Node, stem: Node) -> State {
  side = Side.all[forest.side_of(graph.labels[node])]
  (of_radical, of_stem) = (@of_part(graph, graph.radical_of(node)), @of_part(graph, stem))
  @states.add_part(@states.add_part(matcher.empty, of_radical, side), of_stem, side.opposite())
}

fn Judge.of_part(edit self, graph: Forest, node: Node) -> State {
  if @known.get(node) is some(state) { return state }
  var state = if node < graph.whole_count {
    matcher.empty
  } else {
    @of_halves(graph, node, graph.stems[node])
  }

  for at, want in @wants {
    if want.node == node { state = @states.or_whole(state, at, want.position) }
  }

  @known[node] = state
  state
}
