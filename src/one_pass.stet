// Finds pieces in any of their forms by looking at each node once. That's for single strokes, which
// nearly every character has, so that `choices` could rule out very little.
//
// Each name is read as its stand-in, which leaves few choices. The matcher is asked for the pieces
// of all of those at once, so a node's state tells which of them it has.

part proofs/one_pass

import ./form_meaning { Choice, finds, holds, is_choice, strokes_left }
import ./forms { Forms, can_search }
import ./graphs { Graph }
import ./matcher { Matcher, Request, State }
import ./meaning { Node }
import ./search { Match, Piece }
import ./stand_ins { StandIns, has_a_choice }
import ./tallies { Tally }
import ./unpacked

// Enough for twelve pieces that each have two stand-ins.
const most_choices = 4096

// Returns each character that has the pieces, with its fewest strokes left, but in no order and
// with none marked as in another form. It gives up if the stand-ins leave too many choices.
pub fn find(graph: Graph, forms: Forms, pieces: [Piece]) -> List<Match>? {
  spec table = graph.table()
  proved require can_search(graph, forms, pieces)
  claim never panics
  claim terminates
  claim if result is some(list) { are_fewest(table, forms, pieces, list) }

  proof graph.has_a_table()
  stand_ins = StandIns(graph, forms, pieces)
  choices = try stand_ins.choices(forms, pieces, most_choices)
  wanted = wanted_for(stand_ins, forms, pieces)
  (kinds, copies) = matcher.kinds_of(wanted)
  spec request = Request { pieces: wanted, kinds, copies }
  needs = needs_of(graph, stand_ins, kinds, choices)

  nodes = unpacked.nodes_of(graph)
  var states = Matcher(copies)
  by_node = states_of(nodes, proof_only(table), stand_ins, proof_only(request), kinds, edit states)

  var matches = List<Match>()
  for at, node in nodes {
    invariant are_fewest_before(table, forms, pieces, at, matches)

    character = node.name else continue
    proof needs_decide(
      table,
      forms,
      pieces,
      stand_ins,
      request,
      states.reach(by_node[at]),
      choices,
      needs,
      at,
    )
    taken = most_taken(states, by_node[at], needs) else continue
    proof meaning.has_its_strokes(table, at)
    proof is_found(table, forms, pieces, at, character, taken)
    matches.push(Match { character, remaining: Size(node.strokes - taken) })
  }

  matches
}

// Returns enough copies of each stand-in, in each position, for any choice.
fn wanted_for(stand_ins: StandIns, forms: Forms, pieces: [Piece]) -> List<Piece> {
  claim never panics
  claim every choice: Choice {
    if is_choice(forms, pieces, choice.pieces) {
      meaning.is_among(stand_ins.merged(choice.pieces), result)
    }
  }

  var wanted = List<Piece>()
  for at, piece in pieces {
    invariant every choice: Choice {
      if is_choice(forms, pieces[..at], choice.pieces) {
        meaning.is_among(stand_ins.merged(choice.pieces), wanted)
      }
    }

    options = Set.of(forms.characters_for(piece)
        .map(character => stand_ins.merge(Piece { ..piece, character })))
      .keys()
    prove every choice: Choice {
      if is_choice(forms, pieces[..at + 1], choice.pieces) {
        meaning.is_among(stand_ins.merged(choice.pieces), wanted + options)
      }
    } by {
      before = Choice { pieces: choice.pieces[..at] }
      last = stand_ins.merge(choice.pieces[at])
      prove is_choice(forms, pieces[..at], before.pieces)
      prove forms.allows(piece, choice.pieces[at].character) and options.has(last)
      prove stand_ins.merged(choice.pieces) == stand_ins.merged(before.pieces) + [last]
    }

    wanted.append(options)
  }

  wanted
}

// The copies of each kind of piece that a choice needs, and the strokes that they take.
type Need { tally: Tally, strokes: i128 }

// Choices that only differ in their order have the same need.
fn needs_of(
  graph: Graph,
  stand_ins: StandIns,
  kinds: [Piece],
  choices: [List<Piece>],
) -> List<Need> {
  spec table = graph.table()
  proved require graph.is_sound(), every choice in choices { meaning.are_listed(table, choice) }
  claim never panics
  claim are_needs(table, stand_ins, kinds, choices, result)

  var needs = Set<Need>()
  for at, choice in choices {
    invariant are_needs(table, stand_ins, kinds, choices[..at], needs.keys())

    needs.add(need_of(graph, stand_ins, kinds, choice))
  }

  needs.keys()
}

fn need_of(graph: Graph, stand_ins: StandIns, kinds: [Piece], choice: [Piece]) -> Need {
  spec table = graph.table()
  proved require graph.is_sound(), meaning.are_listed(table, choice)
  claim never panics
  claim result.is_of(table, stand_ins, kinds, choice)

  merged = choice.map(piece => stand_ins.merge(piece))
  need = Need {
    tally: kinds.map(kind => Size(merged.count(piece => piece == kind))),
    strokes: choice.sum(piece => i128(graph.strokes_of(piece.character))),
  }

  prove merged == stand_ins.merged(choice)
  prove need.strokes == meaning.strokes_asked(table, choice)
  prove every kind in kinds {
    merged.count(piece => piece == kind) == merged.count_of(kind)
  }

  need
}

// Returns the most strokes that a character in some state can give to any need.
fn most_taken(states: Matcher, state: State, needs: [Need]) -> i128? {
  spec supply = states.reach(state).at(0)
  proved require states.is_valid(), state < states.count()
  proved require every need in needs { need.tally.size == states.wanted().size }
  claim never panics
  claim is_most(supply, needs, result)

  var most: i128? = none
  for need in needs {
    if need.strokes >= (most else need.strokes) and states.has(state, need.tally) {
      most = need.strokes
    }
  }

  most
}

// Returns each node's state.
fn states_of(
  nodes: [unpacked.Node],
  table: ProofOnly<List<Node>>,
  stand_ins: StandIns,
  request: ProofOnly<Request>,
  kinds: [Piece],
  edit states: Matcher,
) -> List<State> {
  spec merged = stand_ins.put_in(table)
  proved require meaning.is_table(table), unpacked.are_for(nodes, table)
  proved require states.is_for(request), request.kinds == kinds
  claim never panics
  claim states.is_for(request), result.size == nodes.size
  claim every node, state in result {
    states.means(request, merged, request.all_of(merged, node), state)
  }

  order = parts_first(nodes, table)
  var by_node = List.filled(nodes.size, matcher.empty)
  for index, node in order {
    invariant every each in order[..index] {
      states.means(request, merged, request.all_of(merged, each), by_node[each])
    }

    parts = nodes[node].parts
    name = nodes[node].name.map(character => stand_ins.of(character))
    by_node[node] =
      states.state_of(request, proof_only(merged), proof_only(node), kinds, name, parts, by_node)
  }

  by_node
}

// Returns the nodes in order of strokes, so that each comes after its parts.
fn parts_first(nodes: [unpacked.Node], table: ProofOnly<List<Node>>) -> List<Int> {
  proved require meaning.is_table(table), unpacked.are_for(nodes, table)
  claim never panics
  claim are_parts_first(table, result), every node in 0..nodes.size { result.has(node) }

  var keys = List.filled_by(nodes.size, node => (nodes[node].strokes, node))
  keys.sort()
  order = keys.map(((_, node)) => node)
  proof smaller_come_first(table, order)
  order
}
