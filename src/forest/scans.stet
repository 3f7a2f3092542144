// Looks through runs of links for those that may lead into some radicals' lists.

import masks
import ./forest { Span, window }

// The high bits of the links into a list are from `first` to `first + more`.
pub data Highs { first: u16 = 0xffff, more: u16 = 0 }

pub inline fn Highs.new(list: Span) -> Highs {
  claim list.end > forest.max_nodes
    or every node in Int(list.start)..list.end { result.has(u16(node / 4)) }

  if list.size() <= 0 { return Highs {} }
  Highs { first: u16(list.start / 4), more: u16((list.end - 1) / 4 - list.start / 4) }
}

pub inline fn Highs.has(self, high: u16) -> Bool { high -% @first <= @more }

// A bit for each link that was found in the window at `start`.
pub data Sighting { start: u32 = 0, links: u32 = 0 }

const max_sightings = 16

// Each call replaces the sightings with the next few. A run's own first link is left out.
pub data Scan {
  run: Size = 0,    // the first run that isn't finished
  resume: u32 = 0,  // where to go on in that run, or 0 if it hasn't been started
  sightings: [Sighting; max_sightings] = [Sighting {}; max_sightings],
  count: Size = 0,
  done: Span = Span {},  // links that the caller has dealt with
}

// Which links to look for, by their high bits.
pub type Filter =
  | two(Highs, Highs)
  | chosen([Highs; 8], u8)  // a bit for each of the lists to look for
  | marked([u8], u8)        // those that have any of some bits in a table

pub spec fn Filter.passes(self, high: u16) -> Bool {
  match self {
    :two(a, b) => a.has(high) or b.has(high)
    :chosen(lists, bits) => any k in 0..8 { (bits >> k) & 1 == 1 and lists[k].has(high) }
    :marked(table, bits) => (table.get(high) else 0) & bits != 0
  }
}

// Whether a window can be read at each link of some runs, and a table has each link's high bits.
pub spec fn Filter.can_read(self, highs: [u16], runs: [Span]) -> Bool {
  count = highs.size - forest.spare_links
  count <= forest.max_nodes
    and (every run in runs { run.end <= count })
    and if self is :marked(table, _) {
      every at in 0..count { highs[at] < table.size }
    }
}

// Returns a bit for each link that passes, of `size` that begin at `start`, and maybe of later
// ones.
inline fn Filter.links_at(self, highs: [u16], start: Size, size: Size) -> u32 {
  proved require size <= window, start + window <= highs.size
  proved require if self is :marked(table, _) {
    every at in start..start + size { highs[at] < table.size }
  }

  claim never panics
  claim terminates
  claim every k in 0..size {
    if @passes(highs[start + k]) { (result >> k) & 1 == 1 }
  }

  match self {
    :two(a, b) => {
      near = highs[start..start + window]
      masks.bitmask_x32(k => a.has(near[k]) | b.has(near[k]))
    }
    :chosen(lists, bits) => {
      near = highs[start..start + window]
      var links = u32(0), rest = bits
      while rest != 0 {
        invariant every list in 0..8 {
          every k in 0..window {
            if ((bits & ~rest) >> list) & 1 == 1 and lists[list].has(near[k]) {
              (links >> k) & 1 == 1
            }
          }
        }

        list = lists[rest.trailing_zeros()]
        links |= masks.bitmask_x32(k => list.has(near[k]))
        rest &= rest - 1
      }

      links
    }
    :marked(table, bits) => {
      var links = u32(0)
      for at, high in reverse highs[start..start + size] {
        invariant every k in at..size {
          if @passes(highs[start + k]) { (links >> (k - at)) & 1 == 1 }
        }

        links = (links <<% 1) | u32(Int(table[high] & bits != 0))
      }

      links
    }
  }
}

pub spec fn Sighting.has(self, link: Int) -> Bool {
  0 <= link - @start < window and (@links >> (link - @start)) & 1 == 1
}

pub spec fn is_inside(run: Span, link: Int) -> Bool { run.start < link < run.end }

// Whether the scan has gone past a link of one run.
pub spec fn Scan.is_past(self, run: Int, link: Int) -> Bool {
  run < @run or (run == @run and link < @resume)
}

pub spec fn has_link(sightings: [Sighting], count: Int, link: Int) -> Bool {
  any at in 0..min(count, sightings.size) { sightings[at].has(link) }
}

pub spec fn is_in_runs(sighting: Sighting, runs: [Span]) -> Bool {
  any run in runs {
    every link in Int(sighting.start)..sighting.start + window {
      not sighting.has(link) or is_inside(run, link)
    }
  }
}

// Whether this comes after an earlier scan, and has sighted each link in between that passes.
pub spec fn Scan.follows(self, earlier: Scan, filter: Filter, highs: [u16], runs: [Span]) -> Bool {
  @done == earlier.done
    and @count <= max_sightings
    and @resume < forest.max_nodes
    and (@run > earlier.run or (@run == earlier.run and @resume > earlier.resume))
    and (every at in 0..@count { is_in_runs(@sightings[at], runs) })
    and every index, run in runs {
      every link, high in highs {
        if is_inside(run, link) and filter.passes(high) and @is_past(index, link) {
          earlier.is_past(index, link) or has_link(@sightings, @count, link)
        }
      }
    }
}

// Each kind of filter gets its own copy of the loop.
pub simd fn Scan.for_two(edit self, highs: [u16], runs: [Span], a: Highs, b: Highs) {
  proved require @can_go_on(runs), Filter.two(a, b).can_read(highs, runs)
  claim never panics
  claim @follows(old self, :two(a, b), highs, runs)

  @advance(highs, runs, :two(a, b))
}

pub simd fn Scan.for_some(edit self, highs: [u16], runs: [Span], lists: [Highs; 8], bits: u8) {
  proved require @can_go_on(runs), Filter.chosen(lists, bits).can_read(highs, runs)
  claim never panics
  claim @follows(old self, :chosen(lists, bits), highs, runs)

  @advance(highs, runs, :chosen(lists, bits))
}

pub simd fn Scan.by_table(edit self, highs: [u16], runs: [Span], table: [u8], bits: u8) {
  proved require @can_go_on(runs), Filter.marked(table, bits).can_read(highs, runs)
  claim never panics
  claim @follows(old self, :marked(table, bits), highs, runs)

  @advance(highs, runs, :marked(table, bits))
}

pub spec fn Scan.can_go_on(self, runs: [Span]) -> Bool {
  @run < runs.size and @resume < forest.max_nodes
}

inline fn Scan.advance(edit self, highs: [u16], runs: [Span], filter: Filter) {
  proved require @can_go_on(runs), filter.can_read(highs, runs)
  claim never panics
  claim terminates
  claim @follows(old self, filter, highs, runs)

  var count = 0, resume: Int = @resume
  for index in @run..runs.size {
    invariant 0 <= count <= max_sightings,
      index > @run or count == 0,
      resume == if index == @run { @resume } else { 0 }

    end: Int = runs[index].end
    var start = max(Int(runs[index].start) + 1, replace(edit resume, 0))
    while start < end {
      invariant every at in 0..count { is_in_runs(@sightings[at], runs) }
      invariant every i in 0..index + 1 {
        every link, high in highs {
          if is_inside(runs[i], link) and filter.passes(high) and (i < index or link < start) {
            (old self).is_past(i, link) or has_link(@sightings, count, link)
          }
        }
      }

      if count >= max_sightings {
        (@run, @resume, @count) = (index, u32(start), max_sightings)
        return
      }

      size = min(end - start, window)
      sighting = sighting_at(filter, highs, start, size)
      @sightings[count] = sighting

      count += Int(sighting.links != 0)
      start += window
    }
  }

  (@run, @count) = (runs.size, count)
}

inline fn sighting_at(filter: Filter, highs: [u16], start: Size, size: Size) -> Sighting {
  proved require size <= window, start + window <= highs.size, start < forest.max_nodes
  proved require if filter is :marked(table, _) {
    every at in start..start + size { highs[at] < table.size }
  }

  claim never panics
  claim result.start == start
  claim every link, high in highs {
    if start <= link < start + size {
      result.has(link) or not filter.passes(high)
    } else {
      not result.has(link)
    }
  }

  links = u64(filter.links_at(highs, start, size)) & ((u64(1) << size) - 1)
  Sighting { start: u32(start), links: u32(links) }
}
