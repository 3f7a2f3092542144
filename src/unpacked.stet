// A graph as a plain list of nodes, for a search that looks at every one. It's the same in either
// version.

import ./forest/forest { Forest }
import ./forest/tables
import ./graphs { Graph }
import ./layout { Part, Side }
import ./meaning
import ./uplinks/uplinks { Uplinks }

pub data Node { name: Char? = none, strokes: Int = 0, parts: List<Part> = [] }

pub spec fn are_parts(parts: [Part], meant: [meaning.Part]) -> Bool {
  parts.size == meant.size
    and every at, each in parts { each.node == meant[at].node and each.side == meant[at].side }
}

pub spec fn Node.is_for(self, meant: meaning.Node) -> Bool {
  @name == meant.name and @strokes == meant.strokes and are_parts(@parts, meant.parts)
}

// Whether some nodes are just those of a table.
pub spec fn are_for(nodes: [Node], table: [meaning.Node]) -> Bool {
  nodes.size == table.size and every at, node in nodes { node.is_for(table[at]) }
}

pub fn nodes_of(graph: Graph) -> List<Node> {
  proved require graph.is_sound()
  claim never panics
  claim terminates
  claim are_for(result, graph.table())

  match graph {
    :version_1(inner) => of_uplinks(inner)
    :version_2(inner) => of_forest(inner)
  }
}

fn of_forest(graph: Forest) -> List<Node> {
  proved require graph.has_graph()
  claim never panics
  claim are_for(result, tables.table_of(graph))

  var nodes = List.filled(graph.labels.size, Node {})
  for at in 0..graph.labels.size {
    invariant every link in 0..at {
      nodes[graph.link_at(link)].is_for(tables.node_at(graph, graph.link_at(link)))
    }

    node = graph.link(at)
    proof graph.halves_are_parts(node)
    label = graph.labels[node]
    var unpacked = Node { strokes: forest.strokes_of(label) }
    if forest.is_named(label) { unpacked.name = forest.name_of(label) }
    if node >= graph.whole_count {
      side = Side.all[forest.side_of(label)]
      unpacked.parts = [
        Part { node: graph.radical_of(node), side },
        Part { node: graph.stem_at(at), side: side.opposite() },
      ]
    }

    nodes[node] = unpacked
  }

  prove every node in 0..graph.labels.size { graph.link_at(graph.place(node)) == node }
  nodes
}

fn of_uplinks(graph: Uplinks) -> List<Node> {
  spec entries = graph.entries
  proved require graph.is_sound()
  claim never panics
  claim terminates
  claim are_for(result, graph.table())

  var nodes = List<Node>(), parts = List.filled(graph.node_count(), List<Part>())
  for node in 0..graph.node_count() {
    invariant are_for(nodes, graph.table()[..node]) and parts.size == entries.size
    invariant every later in node..entries.size {
      are_parts(parts[later], uplinks.parts_among(entries, node, later))
    }

    nodes.push(Node {
      name: graph.describe(node)?.0,
      strokes: graph.strokes_at(node),
      parts: replace(edit parts[node], []),
    })

    spec links = entries[node].links
    var parents = graph.parents(node)
    spec var done = 0
    while parents.next(proof_only(links[done..])) is some((parent, side)) {
      invariant 0 <= done <= links.size
        and parents.are(links[done..])
        and parts.size == entries.size
      invariant every later in node + 1..entries.size {
        are_parts(
          parts[later],
          uplinks.parts_among(entries, node, later)
            + uplinks.parts_from(links[..done], node, later),
        )
      }

      decreases links.size - done

      parts[parent].push(Part { node, side })
      spec done += 1
    }
  }

  nodes
}
