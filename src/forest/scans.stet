// Looks through runs of links for those that may lead into some radicals' lists.

import masks
import ./forest { Span, window }

// The high bits of the links into a list are from `first` to `first + more`.
pub data Highs { first: u16 = 0xffff, more: u16 = 0 }

pub inline fn Highs.new(list: Span) -> Highs {
  if list.size() <= 0 { return Highs {} }
  Highs { first: u16(list.start / 4), more: u16((list.end - 1) / 4 - list.start / 4) }
}

inline fn Highs.has(self, high: u16) -> Bool { high -% @first <= @more }

// A bit for each link that was found in the window at `start`.
pub data Sighting { start: u32 = 0, links: u32 = 0 }

const max_sightings = 16

// Each call replaces the sightings with the next few. A run's own first link is left out.
pub data Scan {
  run: Size = 0,    // the first run that isn't finished
  resume: u32 = 0,  // where to go on in that run, or 0 if it hasn't been started
  sightings: [Sighting; max_sightings] = [Sighting {}; max_sightings],
  count: Size = 0,
  done: Span = Span {},  // links that the caller has dealt with
}

pub simd fn Scan.for_two(edit self, highs: [u16], runs: [Span], a: Highs, b: Highs) {
  @advance(runs, (start, _) => {
    near = highs[start..start + window]
    masks.bitmask_x32(k => a.has(near[k]) | b.has(near[k]))
  })
}

// `chosen` has a bit for each of the lists to look for.
pub simd fn Scan.for_some(edit self, highs: [u16], runs: [Span], lists: [Highs; 8], chosen: u8) {
  @advance(runs, (start, _) => {
    near = highs[start..start + window]
    var links = u32(0), rest = chosen
    while rest != 0 {
      list = lists[rest.trailing_zeros()]
      links |= masks.bitmask_x32(k => list.has(near[k]))
      rest &= rest - 1
    }

    links
  })
}

// Looks for the links whose high bits have any of `bits` in a table.
pub simd fn Scan.by_table(edit self, highs: [u16], runs: [Span], table: [u8], bits: u8) {
  @advance(runs, (start, size) => {
    var links = u32(0)
    for high in reverse highs[start..start + size] {
      links = (links <<% 1) | u32(Int(table[high] & bits != 0))
    }

    links
  })
}

inline fn Scan.advance(edit self, runs: [Span], links_at: fn(Size, Size) -> u32) {
  var count = 0, resume: Int = @resume
  for index in @run..runs.size {
    end: Int = runs[index].end
    var start = max(Int(runs[index].start) + 1, replace(edit resume, 0))
    while start < end {
      if count >= max_sightings {
        (@run, @resume, @count) = (index, u32(start), max_sightings)
        return
      }

      size = min(end - start, window)
      links = u32(u64(links_at(start, size)) & ((u64(1) << size) - 1))
      @sightings[count] = Sighting { start: u32(start), links }
      count += Int(links != 0)
      start += window
    }
  }

  (@run, @count) = (runs.size, count)
}
