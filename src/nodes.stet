// Turns a table's entries into a graph with one node for each distinct piece.

part proofs/nodes

import ./source { Entry, Split, Strokes, max_strokes }

// A group or a circled number has no name, and a piece that's whole has no split.
pub data Node { name: Char?, strokes: Strokes, split: Split? }

// Each character has the next as a part, and the last is the first again.
pub data Loop { characters: List<Char> }

Loop is Shown {
  fn text(self) -> Text {
    "a character contains itself: {@characters.map(character => "{character}").join(" → ")}"
  }
}

pub data TooManyStrokes { line: Int }

TooManyStrokes is Shown {
  fn text(self) -> Text {
    "line {@line}: the parts add up to over {max_strokes} strokes"
  }
}

pub const code_points = 0x11_0000
const first_everyday = 0x4e00

pub type Rank = Int where 0 <= it < code_points

// Characters with as many strokes as each other are ordered by rank. That's Unicode's order, turned
// to begin at 一, so that its main block comes before the rare characters of Extension A.
pub fn rank_of(character: Char) -> Rank {
  claim character_at(result) == character

  (Int(character) + code_points - first_everyday) % code_points
}

pub fn character_at(rank: Rank) -> Char? { Char.of(u32((rank + first_everyday) % code_points)) }

// Returns the nodes in order of strokes, and then of rank, with the unnamed after characters. A
// part has fewer strokes than what holds it, so it always comes earlier.
pub fn build(entries: [Entry]) -> List<Node> fails Loop | TooManyStrokes {
  proved require source.are_entries(entries)
  claim never panics
  claim terminates
  claim has_a_loop(entries) == fails Loop
  claim if fails Loop(found) { spells_a_loop(entries, found) }
  claim if succeeds { is_in_order(result) }
  claim if succeeds {
    every at, node in result {
      if node.split is some(Split { first, second, .. }) {
        first < at
          and second < at
          and node.strokes == result[first].strokes + result[second].strokes
      }
    }
  }

  strokes = count_strokes(entries)
  var order = List.filled_by(entries.size, at => at)
  order.sort_by_int(at => key_of(strokes[at], entries[at].name))
  share(entries, strokes, order)
}

pub fn key_of(strokes: Strokes, name: Char?) -> Int {
  strokes * (code_points + 1)
    + if name is some(character) { rank_of(character) } else { code_points }
}

// Makes a node of each entry in turn, unless it's a group or a circled number that has one already.
fn share(entries: [Entry], strokes: [Strokes], order: [Int]) -> List<Node> {
  proved require are_counted(entries, strokes), every at in order { 0 <= at < entries.size }
  proved require every at in 0..entries.size { order.has(at) }
  proved require every j in 0..order.size {
    every i in 0..j {
      key_of(strokes[order[i]], entries[order[i]].name)
        <= key_of(strokes[order[j]], entries[order[j]].name)
    }
  }

  claim never panics
  claim is_in_order(result), have_their_parts(result)

  var nodes = List<Node>(), node_of = List<Size>.filled(entries.size, 0)
  var first_with = Map<Split, Size>(), circled_with = Map<Strokes, Size>()
  var is_vague = List<Bool>()  // for each node, as circled.stet explains
  for index, at in order {
    invariant is_in_order(nodes) and have_their_parts(nodes) and is_vague.size == nodes.size
    invariant every later in index..order.size {
      every node in nodes {
        key_of(node.strokes, node.name) <= key_of(strokes[order[later]], entries[order[later]].name)
      }
    }

    invariant every i in 0..index { nodes.get(node_of[order[i]])?.strokes == strokes[order[i]] }
    invariant every parts, node in first_with { nodes.get(node)?.split == parts }
    invariant every count, node in circled_with { nodes.get(node)?.strokes == count }

    name = entries[at].name
    var split: Split? = none, has_vague_part = false
    if entries[at].shape is :split(parts) {
      prove order[..index].has(parts.first) and order[..index].has(parts.second) by {
        prove order.has(parts.first) and order.has(parts.second)
      }

      shared = Split { ..parts, first: node_of[parts.first], second: node_of[parts.second] }
      has_vague_part = is_vague[shared.first] or is_vague[shared.second]

      // A group is the character or the earlier group that has its split, but a vague one is never
      // a character. Two characters stay apart even if they split alike, as 土 and 士 do.
      if name is none or not has_vague_part {
        first = first_with.get_or_insert(shared, nodes.size)
        if name is none and first < nodes.size {
          node_of[at] = first
          continue
        }
      }

      split = shared
    } else if name is none {
      // Each circled number has one node, so that the splits that have it are shared like others.
      first = circled_with.get_or_insert(strokes[at], nodes.size)
      if first < nodes.size {
        node_of[at] = first
        continue
      }
    }

    node_of[at] = nodes.size
    is_vague.push(name is none and (split is none or has_vague_part))
    nodes.push(Node { name, strokes: strokes[at], split })
  }

  nodes
}

fn count_strokes(entries: [Entry]) -> List<Strokes> fails Loop | TooManyStrokes {
  proved require source.are_entries(entries)
  claim never panics
  claim has_a_loop(entries) == fails Loop
  claim if fails Loop(found) { spells_a_loop(entries, found) }
  claim if succeeds { are_counted(entries, result) }

  order = parts_first(entries)
  proof order_rules_out_loops(entries, order)
  var strokes = List<Strokes>.filled(entries.size, 1)
  for index, at in order {
    invariant every i in 0..index { is_counted(entries, strokes, order[i]) }

    strokes[at] = match entries[at].shape {
      :whole(count) => count
      :split(split) => Strokes.of(strokes[split.first] + strokes[split.second])
        else fail TooManyStrokes { line: entries[at].line }
    }
  }

  strokes
}

type Visit = unseen | on_path | done

// Returns the positions of the entries, with each one after its parts. It goes down from each in
// turn, with a path in place of recursion, so that any depth is safe.
fn parts_first(entries: [Entry]) -> List<Size> fails Loop {
  proved require source.are_entries(entries)
  claim never panics
  claim terminates
  claim if succeeds {
    is_parts_first(entries, result) and every at in 0..entries.size { result.has(at) }
  }

  claim if fails found { has_a_loop(entries) and spells_a_loop(entries, found) }

  var visits = List.filled(entries.size, Visit.unseen), order = List<Size>(), path = List<Size>()
  for start in 0..entries.size {
    invariant path.is_empty()
      and is_walk(entries, visits, order, path)
      and every at in 0..start { visits[at] == :done }

    if visits[start] == :done { continue }
    visits[start] = :on_path
    path.push(start)
    while path.last() is some(at) {
      invariant is_walk(entries, visits, order, path)
        and visits[start] != :unseen
        and every each in 0..start { visits[each] == :done }
      decreases 2 * visits.count(visit => visit == :unseen) + path.size

      inner = part_to_visit(entries[at], visits) else {
        visits[at] = :done
        order.push(at)
        path.truncate(path.size - 1)
        continue
      }

      if visits[inner] == :on_path { fail spell(entries, path[path.find(inner) else never..]) }
      visits[inner] = :on_path
      path.push(inner)
    }
  }

  order
}

fn part_to_visit(entry: Entry, visits: [Visit]) -> Size? {
  :split(Split { first, second, .. }) = entry.shape else return none
  if visits[first] != :done { first } else if visits[second] != :done { second } else { none }
}

fn spell(entries: [Entry], cycle: [Size]) -> Loop {
  proved require source.are_entries(entries), is_loop(entries, cycle)
  claim never panics
  claim has_a_loop(entries), spells_a_loop(entries, result)

  // Groups only nest inside one line, so a cycle always passes through a character.
  proof loop_has_a_character(entries, cycle)
  characters = cycle.filter_map(at => entries[at].name)
  Loop { characters: characters + characters.first_items(1) }
}
