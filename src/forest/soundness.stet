// What the loader proves of each forest that it returns, and all that a search may assume of one.

part of forest

pub spec fn Forest.is_sound(self) -> Bool { @has_graph() and @has_buckets() and @has_holders() }

pub spec fn Forest.has_graph(self) -> Bool {
  @has_shape(@labels.size)
    and @has_rows(@labels.size)
    and @has_links(@labels.size)
    and @has_runs(@labels.size)
    and @has_labels()
    and @has_strokes()
    and @has_order()
}

// The lists have the right sizes, and the radicals' rows take up the nodes that are split.
pub spec fn Forest.has_shape(self, node_count: Int) -> Bool {
  @whole_count <= @radicals.size <= @runs.size <= node_count <= max_nodes
    and @runs.size <= max_parts
    and @stems.size == @runs.size
    and @has_room(node_count)
    and are_rows(@radicals, @whole_count, @runs.size, node_count)
    and parts_end(@radicals, @radicals.size, @whole_count) == @runs.size
    and tips_end(@radicals, @radicals.size, @runs.size) == node_count
}

pub spec fn Forest.has_room(self, link_count: Int) -> Bool {
  0 <= link_count <= max_nodes
    and @link_highs.size == link_count + spare_links
    and @link_lows.size == (link_count + 3) / 4 + spare_links / 2
}

// Each radical's rows begin where the last one's end.
pub spec fn are_rows(radicals: [Radical], whole_count: Int, part_count: Int, count: Int) -> Bool {
  (every at, each in radicals {
    each.node < part_count
      and (if at < whole_count { each.node == at } else { each.node >= whole_count })
      and whole_count <= each.parts.start <= each.parts.end <= part_count
      and part_count <= each.tips.start <= each.tips.end <= count
      and each.parts.start == parts_end(radicals, at, whole_count)
      and each.tips.start == tips_end(radicals, at, part_count)
  })
    and every j in 0..radicals.size {
      every i in 0..j {
        radicals[i].node < radicals[j].node
          and radicals[i].parts.end <= radicals[j].parts.start
          and radicals[i].tips.end <= radicals[j].tips.start
      }
    }
}

// Where the rows of the first few radicals end.
pub spec fn parts_end(radicals: [Radical], count: Int, start: Int) -> Int {
  if 0 < count <= radicals.size { radicals[count - 1].parts.end } else { start }
}

pub spec fn tips_end(radicals: [Radical], count: Int, start: Int) -> Int {
  if 0 < count <= radicals.size { radicals[count - 1].tips.end } else { start }
}

pub spec fn Span.has(self, at: Int) -> Bool { @start <= at < @end }

pub spec fn Radical.has(self, node: Int) -> Bool { @parts.has(node) or @tips.has(node) }

// Whether these are a part's lists as a radical, or else empty ones.
pub spec fn Forest.is_radical(self, radical: Radical) -> Bool {
  @radicals.has(radical) or radical == Radical { node: radical.node }
}

// The index of the radical whose rows have a node.
pub spec fn Forest.row(self, node: Int) -> Int { row_in(@radicals, node) }

pub spec fn row_in(radicals: [Radical], node: Int) -> Int {
  opaque

  claim result >= 0
  claim if any each in radicals { each.has(node) } {
    result < radicals.size and radicals[result].has(node)
  }

  radicals.find_where(each => each.has(node)) else 0
}

pub spec fn Forest.radical(self, node: Int) -> Int { @radicals.get(@row(node))?.node else 0 }

// Each node that's split is in the rows of just one radical.
pub proof fn Forest.rows_are_apart(self, node_count: Int) {
  require @has_shape(node_count)
  claim @has_rows(node_count)

  prove every node in @whole_count..node_count {
    any each in @radicals { each.has(node) }
  } by {
    @rows_cover(node_count, @radicals.size, node)
  }
}

proof fn Forest.rows_cover(self, node_count: Int, count: Int, node: Int) {
  require @has_shape(node_count), 0 <= count <= @radicals.size
  require @whole_count <= node < parts_end(@radicals, count, @whole_count)
    or @runs.size <= node < tips_end(@radicals, count, @runs.size)
  claim any each in @radicals { each.has(node) }
  decreases count

  if not @radicals[count - 1].has(node) { @rows_cover(node_count, count - 1, node) }
}

pub spec fn Forest.has_rows(self, node_count: Int) -> Bool {
  (every node in @whole_count..node_count {
    @row(node) < @radicals.size and @radicals[@row(node)].has(node)
  })
    and every at, each in @radicals {
      every node in 0..node_count { not each.has(node) or @row(node) == at }
    }
}

// Each node has just one link, and the first link leads to a part.
pub spec fn Forest.has_links(self, node_count: Int) -> Bool {
  (node_count == 0 or (@whole_count > 0 and @link_at(0) < @runs.size))
    and (every at in 0..node_count { @link_at(at) < node_count and @place(@link_at(at)) == at })
    and every node in 0..node_count { @place(node) < node_count and @link_at(@place(node)) == node }
}

// The node that a link leads to.
pub spec fn Forest.link_at(self, at: Int) -> Int { link_in(@link_highs, @link_lows, at) }

pub spec fn link_in(highs: [u16], lows: [u8], at: Int) -> Int {
  opaque

  claim 0 <= result < max_nodes
  claim if 0 <= at < highs.size and at / 4 < lows.size { result / 4 == highs[at] }

  if not (0 <= at < highs.size and at / 4 < lows.size) { return 0 }
  4 * Int(highs[at]) + ((Int(lows[at / 4]) >> (2 * (at % 4))) & 3)
}

// Where a node's link is.
pub spec fn Forest.place(self, node: Int) -> Int { place_in(@link_highs, @link_lows, node) }

pub spec fn place_in(highs: [u16], lows: [u8], node: Int) -> Int {
  opaque

  claim result >= 0

  range_list(0, highs.size).find_where(at => link_in(highs, lows, at) == node) else 0
}

// If each node has a link, and there are no more links than nodes, then none has two.
pub proof fn Forest.links_are_apart(self, node_count: Int) {
  require @has_room(node_count)
  require every node in 0..node_count {
    any at in 0..node_count { @link_at(at) == node }
  }

  claim every node in 0..node_count { @place(node) < node_count and @link_at(@place(node)) == node }
  claim every at in 0..node_count { @place(@link_at(at)) == at }

  prove every node in 0..node_count { @place(node) < node_count and @link_at(@place(node)) == node }

  pigeonhole_in_range(range_list(0, node_count), node => @place(node), 0, node_count)
}

// A tip's stem is the last part before it.
pub spec fn Forest.stem(self, node: Int) -> Int { stem_in(@link_highs, @link_lows, @stems, node) }

pub spec fn stem_in(highs: [u16], lows: [u8], stems: [u16], node: Int) -> Int {
  opaque

  claim result >= 0
  claim if 0 <= node < stems.size { result == stems[node] }

  if 0 <= node < stems.size { return stems[node] }
  link_in(highs, lows, last_part_in(highs, lows, stems.size, place_in(highs, lows, node)))
}

pub proof fn Forest.stem_of_tip(self, node: Int) {
  require node >= @runs.size, @stems.size == @runs.size
  claim @stem(node) == @link_at(@last_part(@place(node)))
}

// Where the last link to a part is, up to and including one link.
pub spec fn Forest.last_part(self, at: Int) -> Int {
  last_part_in(@link_highs, @link_lows, @runs.size, at)
}

pub spec fn last_part_in(highs: [u16], lows: [u8], part_count: Int, at: Int) -> Int {
  opaque

  claim 0 <= result <= max(at, 0), result == 0 or link_in(highs, lows, result) < part_count
  claim every link in result + 1..at + 1 { link_in(highs, lows, link) >= part_count }
  decreases at

  if at <= 0 { return 0 }
  if link_in(highs, lows, at) < part_count {
    at
  } else {
    last_part_in(highs, lows, part_count, at - 1)
  }
}

// Whether a node's link is in a part's run.
pub spec fn Forest.is_on(self, node: Int, base: Int) -> Bool {
  0 <= base < @runs.size and @runs[base].has(@place(node))
}

// A part's run has the part, and then just the nodes whose stems it has.
pub spec fn Forest.has_runs(self, node_count: Int) -> Bool {
  (every base, run in @runs {
    run.start == @place(base) and run.start < run.end <= node_count
  })
    and (every node in @whole_count..node_count {
      0 <= @stem(node) < @runs.size and @place(@stem(node)) < @place(node)
    })
    and (every base in 0..@runs.size {
      every node in 0..@runs.size { not @is_on(node, base) or @runs[node].end <= @runs[base].end }
    })
    and every base in 0..@runs.size {
      every node in 0..node_count {
        @is_on(node, base) == (node == base or (node >= @whole_count and @is_on(@stem(node), base)))
      }
    }
}

// Each label has a side, and is unnamed or else the only one of some character.
pub spec fn Forest.has_labels(self) -> Bool {
  (every label in @labels { is_label(label) }) and has_no_name_twice(@labels)
}

pub spec fn is_label(label: Label) -> Bool {
  strokes_of(label) > 0
    and side_of(label) < 7
    and rank_of(label) <= unnamed_rank
    and not first_surrogate <= rank_of(label) < first_surrogate + 0x800
}

pub spec fn has_no_name_twice(labels: [Label]) -> Bool {
  every j in 0..labels.size {
    every i in 0..j {
      rank_of(labels[i]) != rank_of(labels[j]) or not is_named(labels[j])
    }
  }
}

pub spec fn Forest.label(self, node: Int) -> Label { @labels.get(node) else 0 }

pub spec fn Forest.strokes(self, node: Int) -> Int { strokes_of(@label(node)) }

// A node that's split has the strokes of its radical and its stem, so no node is inside itself.
pub spec fn Forest.has_strokes(self) -> Bool {
  every node in @whole_count..@labels.size {
    @strokes(node) == @strokes(@radical(node)) + @strokes(@stem(node))
  }
}

// The unsplit pieces are in the order of results, and so is each row.
pub spec fn Forest.has_order(self) -> Bool {
  is_in_order(@labels, 0, @whole_count) and every each in @radicals {
    is_in_order(@labels, each.parts.start, each.parts.end)
      and is_in_order(@labels, each.tips.start, each.tips.end)
  }
}

pub spec fn is_in_order(labels: [Label], start: Int, end: Int) -> Bool {
  0 <= start and end <= labels.size and every j in start..end {
    every i in start..j { labels[i] / 8 <= labels[j] / 8 }
  }
}

pub spec fn Forest.has_buckets(self) -> Bool {
  @runs.size <= @labels.size
    and @next_in_bucket.size == @runs.size
    and are_chains(@labels, @buckets, @next_in_bucket, 0)
}

// Each bucket's chain goes forward through all of its named parts from `start` on.
pub spec fn are_chains(labels: [Label], buckets: [u16], next_in_bucket: [u16], start: Int) -> Bool {
  0 < buckets.size <= max_parts
    and next_in_bucket.size <= max_parts
    and (every bucket, node in buckets {
      is_first_in(labels, buckets.size, next_in_bucket.size, bucket, start, node)
    })
    and every node in max(start, 0)..next_in_bucket.size {
      bucket_at(labels, buckets.size, node) < 0
        or is_first_in(
          labels,
          buckets.size,
          next_in_bucket.size,
          bucket_at(labels, buckets.size, node),
          node + 1,
          next_in_bucket[node],
        )
    }
}

pub spec fn is_first_in(
  labels: [Label],
  size: Int,
  end: Int,
  bucket: Int,
  start: Int,
  node: u16,
) -> Bool {
  (node == no_part or (start <= node < end and bucket_at(labels, size, node) == bucket))
    and every other in start..min(Int(node), end) { bucket_at(labels, size, other) != bucket }
}

// The bucket that a part belongs in, or -1 if it has no name.
pub spec fn bucket_at(labels: [Label], size: Int, node: Int) -> Int {
  opaque

  label = labels.get(node) else return -1
  if is_named(label) and 0 < size <= max_parts { bucket_of(rank_of(label), size) } else { -1 }
}

// The holders are in order, and say just where each piece is inside each radical.
pub spec fn Forest.has_holders(self) -> Bool {
  is_by_piece(@holders)
    and (every holder in @holders {
      @whole_count <= holder.radical < @radicals.size and holder.has_a_spot()
    })
    and @holders_are_known(@holders, @radicals.size)
}

pub spec fn Forest.holders_are_known(self, holders: [Holder], count: Int) -> Bool {
  every row in @whole_count..min(count, @radicals.size) {
    every piece: u16 {
      every spot: Spot {
        is_held(holders, row, piece, spot) == @is_inside(@radicals[row].node, 0, piece, spot)
      }
    }
  }
}

pub spec fn is_by_piece(holders: [Holder]) -> Bool {
  every j in 0..holders.size {
    every i in 0..j { holders[i].piece <= holders[j].piece }
  }
}

pub spec fn is_held(holders: [Holder], row: Int, piece: Int, spot: Spot) -> Bool {
  any holder in holders { holder.says(row, piece, spot) }
}

pub spec fn Holder.has_a_spot(self) -> Bool { 0 < @spots < 1 << spots.spot_count }

pub spec fn Holder.says(self, row: Int, piece: Int, spot: Spot) -> Bool {
  @radical == row and @piece == piece and (@spots >> spot) & 1 == 1
}

// Whether a node has a radical and a stem. Their strokes are compared so that a recursion ends.
pub spec fn Forest.is_split(self, node: Int) -> Bool {
  @whole_count <= node < @labels.size
    and @strokes(@radical(node)) < @strokes(node)
    and @strokes(@stem(node)) < @strokes(node)
}

// The side that a node's radical is on.
pub spec fn Forest.side(self, node: Int) -> Side {
  Side.all.get(side_of(@label(node))) else :overlaid
}

pub proof fn Forest.halves_are_parts(self, node: Int) {
  require @has_graph(), 0 <= node < @labels.size
  claim @is_split(node) == (node >= @whole_count), is_label(@label(node))
  claim Int(@side(node)) == side_of(@label(node))
  claim if node >= @whole_count {
    @radical(node) < @runs.size
      and @stem(node) < @runs.size
      and @strokes(node) == @strokes(@radical(node)) + @strokes(@stem(node))
      and @row(node) < @radicals.size
      and @radicals[@row(node)].has(node)
  }
}

// Whether a node in one spot is, or has, a copy of a piece in another.
pub spec fn Forest.has_copy(self, node: Int, from: Spot, piece: Int, to: Spot) -> Bool {
  decreases (@strokes(node), 1)

  (node == piece and from == to) or @is_inside(node, from, piece, to)
}

pub spec fn Forest.is_inside(self, node: Int, from: Spot, piece: Int, to: Spot) -> Bool {
  decreases (@strokes(node), 0)

  @is_split(node)
    and (@has_copy(@radical(node), spots.enter(from, @side(node)), piece, to)
      or @has_copy(@stem(node), spots.enter(from, @side(node).opposite()), piece, to))
}

// Whether a node in some spot has a copy of a piece in a position.
pub spec fn Forest.has_piece(self, node: Int, from: Spot, piece: Int, position: Position) -> Bool {
  any to: Spot {
    @has_copy(node, from, piece, to) and spots.fits(to, position)
  }
}

// A node's copies move with it.
pub proof fn Forest.copies_move(self, node: Int, from: Spot, piece: Int) {
  claim @moves(node, 0, from, piece, from)
  decreases @strokes(node)

  prove moved(from, 0) == from

  if @is_split(node) {
    (side, other) = (@side(node), @side(node).opposite())
    @copies_move(@radical(node), spots.enter(from, side), piece)
    @copies_move(@radical(node), spots.enter(0, side), piece)
    @half_moves(@radical(node), from, side, piece)
    @copies_move(@stem(node), spots.enter(from, other), piece)
    @copies_move(@stem(node), spots.enter(0, other), piece)
    @half_moves(@stem(node), from, other, piece)
    prove every spot: Spot {
      @has_copy(node, 0, piece, spot)
        == ((node == piece and spot == 0)
          or @has_copy(@radical(node), spots.enter(0, side), piece, spot)
          or @has_copy(@stem(node), spots.enter(0, other), piece, spot))
    }
  }
}

// Whether a node's copies when it's in a new spot are those in its old one, put within `outer`.
pub spec fn Forest.moves(self, node: Int, was: Spot, now: Spot, piece: Int, outer: Spot) -> Bool {
  (every spot: Spot {
    if @has_copy(node, was, piece, spot) { @has_copy(node, now, piece, moved(outer, spot)) }
  })
    and every to: Spot {
      if @has_copy(node, now, piece, to) {
        any spot: Spot {
          @has_copy(node, was, piece, spot) and to == moved(outer, spot)
        }
      }
    }
}

pub spec fn moved(outer: Spot, inner: Spot) -> Spot {
  opaque

  spots.within(outer, inner)
}

proof fn Forest.half_moves(self, half: Int, from: Spot, side: Side, piece: Int) {
  spec was = spots.enter(0, side)
  spec now = spots.enter(from, side)

  require @moves(half, 0, was, piece, was), @moves(half, 0, now, piece, now)

  claim @moves(half, was, now, piece, from)

  prove every spot: Spot { moved(now, spot) == moved(from, moved(was, spot)) }
}

// What's built on a part has more strokes than it.
pub proof fn Forest.runs_grow(self, base: Int, node: Int) {
  require @has_graph(), 0 <= node < @labels.size, @is_on(node, base)
  claim node == base or (node >= @whole_count and @strokes(node) > @strokes(base))
  decreases @place(node)

  if node != base { @runs_grow(base, @stem(node)) }
}

// In a list that's in order, no named node comes after a higher label.
pub proof fn Forest.names_rise(self, start: Int, end: Int) {
  require @has_graph(), is_in_order(@labels, start, end)
  claim every j in start..end {
    every i in start..j {
      @strokes(i) <= @strokes(j) and (@labels[i] <= @labels[j] or not is_named(@labels[j]))
    }
  }
}
