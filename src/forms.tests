import ./forest/writer
import ./uplinks/uplinks

const strokes = "a 1\nb 1\nc ⿰a⿰ab"

// Returns the table's file in version 1 or 2.
fn inner_file(inner_version: Int) -> List<u8> {
  if inner_version == 1 {
    return uplinks.write(nodes.build(source.parse(strokes).entries))
  }

  writer.pack(strokes) else panic("it fits")
}

fn sealed(lines: [u8], inner: [u8]) -> List<u8> {
  envelope.seal(concat([envelope.begin(version), lines, inner]))
}

const worked: List<u8> = [2, 'a', 2, 'c', 'b', 'b', 1, 'a']

test "the format, worked by hand" {
  inner = inner_file(each(1, 2))
  expect source.parse("a = c b\nb = a\n{strokes}").forms.write(inner) == sealed(worked, inner)

  (_, all) = load(sealed(worked, inner))
  expect all.of('a') == ['c', 'b'] and all.of('b') == ['a'] and all.of('c').is_empty()
}

test "a file that's cut short or has a bit flipped is refused" {
  file = sealed(worked, inner_file(each(1, 2)))
  start = envelope.magic.size
  for size in start..file.size { expect load(file[..size]) fails :damaged }
  for bit in 8 * (start + 1)..8 * file.size {
    var changed = copy file
    changed[bit / 8] ^= u8(1) << (bit % 8)
    expect load(changed) fails :damaged
  }
}

test "forged forms are refused, although the checksum is right" {
  inner = inner_file(each(1, 2))
  forgeries: List<List<u8>> = [
    [0xff, 0xff, 0xff, 0xff, 0x7f],             // more lines than bytes
    [1, 'a', 0xff, 0xff, 0xff, 0xff, 0x7f],     // more forms than bytes
    [1, 'a', 0],                                // no forms
    [1, 'z', 1, 'a'],                           // a piece that isn't in the table
    [1, 'a', 1, 'z'],                           // a form that isn't
    [1, 'a', 1, 0x80, 0xb0, 3],                 // U+D800, which isn't a character
    [1, 'a', 1, 0xe2, 0x80, 0x80, 0x80, 0x10],  // 2^32 more than b
    [1, 'a', 2, 'b', 'b'],                      // a form twice
    [1, 'a', 1, 'a'],                           // a piece as its own form
    [2, 'a', 1, 'b', 'a', 1, 'c'],              // two lines for a piece
  ]

  for lines in forgeries { expect load(sealed(lines, inner)) fails :damaged }
}

test "a file of forms that has no table inside it is refused" {
  inner = inner_file(2)
  for other in [List<u8>(), inner + [0], sealed(worked, inner)] {
    expect load(sealed(worked, other)) fails :damaged
  }
}
