// A caller gets the same answers whichever version a table is packed in.

import codec
import hanparts { Index, Match, Piece }
import ../samples/shorthand { numbered }
import ../samples/versions { WrongVersion, pack_as, version_of }

// Returns the version of a table's file, and the number of characters that have two 一.
fn version_and_count(text: Str) -> (u8?, Int) {
  file = hanparts.pack(text)
  (version_of(file), Index.load(file).find([Piece { character: '一' }; 2]).size)
}

test "a file from the first release still opens" {
  file =
    codec.from_hex("68616e7061727473010201000101020a0302000198028aad0797") else panic("not hex")
  expect Index.load(file).find([Piece { character: '一', position: :top }])
    == [Match { character: '二', remaining: 1 }]
  expect Index.load("hanparts\u{4}") fails :other_version(4)
}

test "a table with over 255 strokes in a character gets version 1" {
  expect version_and_count("一 127\n丶 1\n二 ⿳一丶一") == (2, 1)
  expect version_and_count("一 128\n二 ⿱一一") == (1, 1)
}

test "a table that's too deep gets version 1" {
  height = each(32, 33)
  expect version_and_count("一 1\n塔 {"⿱一".repeat(height)}一")
    == (if height == 32 { 2 } else { 1 }, 1)
}

test "a table with too many parts gets version 1" {
  set_time_limit(120s)
  count = each(65_535, 65_536)
  text = List.filled_by(count - 1, n => "{numbered(n)} 1\n").join("") + "一 1\n二 ⿱一一"
  expect version_and_count(text) == (if count == 65_535 { 2 } else { 1 }, 1)
}

test "a table with too many characters gets version 1" {
  set_time_limit(120s)
  count = each(262_144, 262_145)
  text = List.filled_by(count - 1, n => "{numbered(n)} ⿱一一\n").join("") + "一 1"
  expect version_and_count(text) == (if count == 262_144 { 2 } else { 1 }, count - 1)
}

test "a table with too many strokes in radicals that are split gets version 1" {
  count = each(4096, 4097)
  lines = List.filled_by(count, n => {
    "{numbered(n)} ⿱一一\n{numbered(count + n)} ⿰{numbered(n)}{numbered(n)}\n"
  })

  expect version_and_count(lines.join("") + "一 32")
    == (if count == 4096 { 2 } else { 1 }, 2 * count)
}

test "a circled number counts as one part, however often it's used" {
  set_time_limit(120s)
  count = each(65_535, 65_536)
  text = List.filled_by(count - 2, n => "{numbered(n)} 1\n").join("") + "一 1\n二 ⿱一一\n八 ⿰①①"
  expect version_and_count(text) == (if count == 65_535 { 2 } else { 1 }, 1)
}

test "the tests' way of choosing a version works, with forms or without" {
  version = each(1, 2)
  plain = pack_as(version, "一 1\n丨 1")
  expect version_of(plain) == u8(version)

  // A file with forms ends with the file without them, and then its own checksum.
  file = pack_as(version, "一 = 丨\n一 1\n丨 1")
  expect version_of(file) == 3 and file[..file.size - 4].ends_with(plain)
}

test "the tests' helpers notice a file that has another version, or none" {
  expect pack_as(2, "一 256") fails WrongVersion { found: 1 }
  expect version_of("") is none and version_of("hanparts") is none
}
