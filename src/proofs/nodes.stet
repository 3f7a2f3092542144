// What a loop in a table is, and what `build` returns for a table that has none.

part of nodes

// Whether each of some entries has the next as a part.
pub spec fn is_path(entries: [Entry], path: [Size]) -> Bool {
  (every at in path { at < entries.size })
    and every i in 1..path.size { entries[path[i - 1]].shape.has_part(path[i]) }
}

// The same, and the last has the first.
pub spec fn is_loop(entries: [Entry], cycle: [Size]) -> Bool {
  cycle.size > 0
    and is_path(entries, cycle)
    and entries[cycle[cycle.size - 1]].shape.has_part(cycle[0])
}

pub spec data Cycle { entries: List<Size> }

pub spec fn has_a_loop(entries: [Entry]) -> Bool {
  opaque

  any cycle: Cycle { is_loop(entries, cycle.entries) }
}

// Whether a refusal names the characters on some loop, in turn, and then the first again.
pub spec fn spells_a_loop(entries: [Entry], found: Loop) -> Bool {
  opaque

  any cycle: Cycle {
    is_loop(entries, cycle.entries) and spells(entries, cycle.entries, found)
  }
}

spec fn spells(entries: [Entry], cycle: [Size], found: Loop) -> Bool {
  names = cycle.filter_map(at => entries.get(at)?.name)
  names.size > 0 and found.characters == names + [names[0]]
}

proof fn loop_has_a_character(entries: [Entry], cycle: [Size]) {
  require source.are_entries(entries), is_loop(entries, cycle)
  claim any at in cycle { entries[at].name is not none }

  if every at in cycle { entries[at].name is none } {
    prove every i in 0..cycle.size { cycle[i] <= cycle[0] }
  }
}

// Whether some entries are each listed once, after their parts.
spec fn is_parts_first(entries: [Entry], order: [Size]) -> Bool {
  order.all_distinct(at => at) and every index, at in order {
    at < entries.size
      and if entries[at].shape is :split(split) {
        order[..index].has(split.first) and order[..index].has(split.second)
      }
  }
}

spec fn is_walk(entries: [Entry], visits: [Visit], order: [Size], path: [Size]) -> Bool {
  visits.size == entries.size
    and is_parts_first(entries, order)
    and is_path(entries, path)
    and path.all_distinct(at => at)
    and every at, visit in visits {
      (visit == :done) == order.has(at) and (visit == :on_path) == path.has(at)
    }
}

spec fn turn_of(order: [Size], at: Int) -> Int { order.find_where(each => each == at) else 0 }

// Going down a path goes back through the order, so it can't come round.
proof fn order_rules_out_loops(entries: [Entry], order: [Size]) {
  require is_parts_first(entries, order), every at in 0..entries.size { order.has(at) }
  claim not has_a_loop(entries)

  prove every at, entry in entries {
    if entry.shape is :split(split) {
      turn_of(order, split.first) < turn_of(order, at)
        and turn_of(order, split.second) < turn_of(order, at)
    }
  }

  prove every cycle: Cycle { not is_loop(entries, cycle.entries) } by {
    prove every i in 0..cycle.entries.size {
      turn_of(order, cycle.entries[i]) <= turn_of(order, cycle.entries[0])
    }
  }
}

spec fn is_counted(entries: [Entry], strokes: [Strokes], at: Int) -> Bool {
  0 <= at < min(entries.size, strokes.size) and match entries[at].shape {
    :whole(count) => strokes[at] == count
    :split(split) => max(split.first, split.second) < strokes.size
      and strokes[at] == strokes[split.first] + strokes[split.second]
  }
}

spec fn are_counted(entries: [Entry], strokes: [Strokes]) -> Bool {
  strokes.size == entries.size and every at in 0..entries.size { is_counted(entries, strokes, at) }
}

pub spec fn is_in_order(nodes: [Node]) -> Bool {
  every at in 1..nodes.size {
    key_of(nodes[at - 1].strokes, nodes[at - 1].name) <= key_of(nodes[at].strokes, nodes[at].name)
  }
}

pub spec fn have_their_parts(nodes: [Node]) -> Bool {
  every at, node in nodes {
    if node.split is some(Split { first, second, .. }) {
      first < at and second < at and node.strokes == nodes[first].strokes + nodes[second].strokes
    }
  }
}
