// Why dropping repeats and trimming lose none of the first labels.

part of best

// The labels before `end` that are named, and differ from the one after them.
spec fn survivors(labels: [Label], end: Int) -> [Label] {
  claim result.size <= max(end, 0)
  decreases end

  if not 0 < end < labels.size { return [] }
  survivors(labels, end - 1) + if is_extra(labels, end - 1) { [] } else { [labels[end - 1]] }
}

spec fn is_extra(labels: [Label], at: Int) -> Bool {
  0 <= at < labels.size - 1 and (labels[at] == labels[at + 1] or not forest.is_named(labels[at]))
}

spec fn is_sorted(labels: [Label]) -> Bool {
  every j in 0..labels.size {
    every i in 0..j { labels[i] <= labels[j] }
  }
}

// Whether `kept` has each named label once, in order, of those that are below `end`.
spec fn is_tidy(kept: [Label], labels: [Label], end: Int) -> Bool {
  is_rising(kept)
    and (every label in kept { forest.is_named(label) and label < end and labels.has(label) })
    and every label in labels {
      label >= end or not forest.is_named(label) or kept.has(label)
    }
}

proof fn survivors_are_tidy(kept: [Label], labels: [Label], start: Int, end: Int) {
  require is_sorted(labels), 0 <= start, start + 64 <= labels.size, 0 <= end <= 32
  require is_tidy(kept, labels, labels[start])

  spec block = labels[start..start + 64]
  claim is_tidy(kept + survivors(block, end), labels, labels[start + end])

  decreases end

  if end > 0 { survivors_are_tidy(kept, labels, start, end - 1) }
}

// A rising list that has all of another's labels reaches each of its sizes no later.
proof fn more_come_sooner(few: [Label], more: [Label], at: Int) {
  require is_rising(few), is_rising(more), every label in few { more.has(label) }
  require 0 <= at < few.size
  claim at < more.size and more[at] <= few[at]
  decreases at

  if at > 0 { more_come_sooner(few, more, at - 1) }
}
