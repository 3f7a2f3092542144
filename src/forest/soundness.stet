// What the loader proves of each forest that it returns, and all that a search may assume of one.

part of forest

pub spec fn Forest.is_sound(self) -> Bool { @has_graph() and @has_buckets() and @has_holders() }

pub spec fn Forest.has_graph(self) -> Bool {
  @has_shape(@labels.size)
    and @has_links(@labels.size)
    and @has_runs(@labels.size)
    and @has_labels()
    and @has_strokes()
}

// The lists have the right sizes, and the radicals' rows take up the nodes that are split.
pub spec fn Forest.has_shape(self, node_count: Int) -> Bool {
  @whole_count <= @radicals.size <= @runs.size <= node_count <= max_nodes
    and @runs.size <= max_parts
    and @stems.size == @runs.size
    and @has_room(node_count)
    and are_rows(@radicals, @whole_count, @runs.size, node_count)
    and (@radicals.last()?.parts.end else 0) == @runs.size
    and (@radicals.last()?.tips.end else 0) == node_count
}

pub spec fn Forest.has_room(self, link_count: Int) -> Bool {
  0 <= link_count <= max_nodes
    and @link_highs.size == link_count + spare_links
    and @link_lows.size == (link_count + 3) / 4 + spare_links / 2
}

// Each radical's rows begin where the last one's end.
pub spec fn are_rows(
  radicals: [Radical],
  whole_count: Int,
  part_count: Int,
  node_count: Int,
) -> Bool {
  every at, each in radicals {
    each.node < part_count
      and (if at < whole_count { each.node == at } else { each.node >= whole_count })
      and whole_count <= each.parts.start <= each.parts.end <= part_count
      and part_count <= each.tips.start <= each.tips.end <= node_count
      and each.parts.start == (if at == 0 { whole_count } else { radicals[at - 1].parts.end })
      and each.tips.start == (if at == 0 { part_count } else { radicals[at - 1].tips.end })
  }
}

// Each link leads to a node, and the first leads to a part.
pub spec fn Forest.has_links(self, node_count: Int) -> Bool {
  @has_room(node_count)
    and (node_count == 0 or (@whole_count > 0 and @link_at(0) < @runs.size))
    and (every at in 0..node_count { @link_at(at) < node_count })
    and (every at in 0..node_count { @link_highs[at] < (node_count + 3) / 4 })
}

// The node that a link leads to.
pub spec fn Forest.link_at(self, at: Int) -> Int { link_in(@link_highs, @link_lows, at) }

pub spec fn link_in(highs: [u16], lows: [u8], at: Int) -> Int {
  opaque

  claim 0 <= result < max_nodes
  claim if 0 <= at < highs.size and at / 4 < lows.size { result / 4 == highs[at] }

  if not (0 <= at < highs.size and at / 4 < lows.size) { return 0 }
  4 * Int(highs[at]) + ((Int(lows[at / 4]) >> (2 * (at % 4))) & 3)
}

pub spec fn Forest.has_runs(self, node_count: Int) -> Bool {
  every run in @runs { run.start < run.end <= node_count }
}

// Each label has a side, and is a group's or else the only one of some character.
pub spec fn Forest.has_labels(self) -> Bool {
  (every label in @labels { is_label(label) }) and has_no_name_twice(@labels)
}

pub spec fn is_label(label: Label) -> Bool {
  strokes_of(label) > 0
    and side_of(label) < 7
    and rank_of(label) <= group_rank
    and not first_surrogate <= rank_of(label) < first_surrogate + 0x800
}

pub spec fn has_no_name_twice(labels: [Label]) -> Bool {
  every j in 0..labels.size {
    every i in 0..j {
      rank_of(labels[i]) != rank_of(labels[j]) or not is_named(labels[j])
    }
  }
}

pub spec fn Forest.strokes(self, node: Int) -> Int {
  if 0 <= node < @labels.size { strokes_of(@labels[node]) } else { 0 }
}

// A part that's split has the strokes of its radical and its stem, so no part is inside itself.
pub spec fn Forest.has_strokes(self) -> Bool {
  @stems.size == @runs.size
    and (every node, stem in @stems {
      stem < @runs.size
        and if node < @whole_count { stem == 0 } else { @strokes(stem) < @strokes(node) }
    })
    and (every radical in @radicals {
      every node in Int(radical.parts.start)..radical.parts.end {
        node < @stems.size and @strokes(node) == @strokes(radical.node) + @strokes(@stems[node])
      }
    })
}

pub spec fn Forest.has_buckets(self) -> Bool {
  @next_in_bucket.size == @runs.size and are_chains(@buckets, @next_in_bucket)
}

// Each chain only goes forward, so it ends.
pub spec fn are_chains(buckets: [u16], next_in_bucket: [u16]) -> Bool {
  0 < buckets.size <= max_parts
    and (every node in buckets { node == no_part or node < next_in_bucket.size })
    and (every node, next in next_in_bucket {
      next == no_part or node < next < next_in_bucket.size
    })
}

pub spec fn Forest.has_holders(self) -> Bool {
  every holder in @holders { holder.radical < @radicals.size }
}
