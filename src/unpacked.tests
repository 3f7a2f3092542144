import ../samples/versions { filler, filler_strokes, pack_as }

// Spells out a node, with its parts in the order of their sides.
fn spelled(nodes: [Node], node: Node) -> Text {
  parts = node.parts
    .sorted_by(each => Int(each.side))
    .map(each => { " {each.side.name} ({spelled(nodes, nodes[each.node])})" })

  "{node.name else '?'} {node.strokes}{parts.join("")}"
}

test "either version unpacks to each character, group and circled number, with its parts" {
  nodes = nodes_of(graphs.load(pack_as(each(1, 2), "一 1\n口 3\n不 ⿱一③\n甲 ⿴口⿰不不")))
  upper = "不 4 top (一 1) bottom (? 3)"
  pair = "? 8 left ({upper}) right ({upper})"
  texts = nodes.map(node => spelled(nodes, node))
  expect texts.filter(text => text != "{filler} {filler_strokes}").sorted()
    == ["? 3", pair, "一 1", upper, "口 3", "甲 11 outer (口 3) inner ({pair})"]
}
