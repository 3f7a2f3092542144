import ./rows
import ./writer

fn body_of(text: Str) -> List<u8>? {
  var body = List<u8>()
  if writer.write(try rows.read(text), edit body) { body } else { none }
}

fn is_refused(body: [u8]) -> Bool {
  _ = load(envelope.seal(envelope.begin(forest.version) + body)) catch _ { return true }
  false
}

// 一 has rank 0, and is the radical of the others. 二 has rank 140, 三 9 and 丁 1.
const lines = "一 1\n二 ⿱一一\n三 ⿱一二\n丁 ⿰二一"

const worked: List<u8> = concat([
  [u8(1), 1, 2, 4],                  // one unsplit piece, one radical, two parts and four nodes
  [u8(0), 1, 1, 2],                  // 一 has one stroke, and is the radical of a part and two tips
  [u8(0), 0, 0x62, 4, 9, 0, 74, 0],  // 一, 二, 丁 and 三, each as 8 times its rank plus a side
  [u8(0), 0, 0, 0],
  [u8(0), 0, 0, 0, 0, 0, 0, 0],  // the links are to 0, 1, 2 and 3
  [u8(0b11_10_01_00)],
  [u8(0), 1],  // the heights of 一 and 二
])

test "the format, worked by hand" {
  expect body_of(lines) == worked
  expect body_of("") == [0, 0, 0, 0]
}

test "strokes, stems, runs and names are worked out" {
  graph = read(worked)
  expect graph.labels.map(label => forest.strokes_of(label)) == [1, 2, 3, 3]
  expect graph.runs == [Span { start: 0, end: 4 }, Span { start: 1, end: 4 }]
  expect graph.stem_at(1) == 0 and graph.stem_at(3) == 1 and graph.radical_of(3) == 0
  expect graph.find_part('二') == 1 and graph.find_part('三') is none
  expect graph.has_tip('三') and not graph.has_tip('四')
}

test "the pieces inside a split radical are listed once, with their spots" {
  graph = read(body_of("一 1\n二 ⿱一一\n亖 ⿱二二") else panic("it fits"))
  both = (u32(1) << spots.enter(0, :top)) | (u32(1) << spots.enter(0, :bottom))
  expect graph.holders_of(0) == [Holder { piece: 0, radical: 1, spots: both }]
  expect graph.holders_of(1).is_empty()
}

test "a forged body is refused" {
  changes: List<List<(Int, u8)>> = [
    [(3, 100)],             // more nodes than bytes
    [(4, 1)],               // an unsplit piece that isn't a radical
    [(5, 0)],               // no strokes
    [(5, 128)],             // too many strokes in a part
    [(5, 86)],              // too many strokes in a tip
    [(7, 1)],               // a tip with no radical
    [(7, 3)],               // a list that's too long
    [(12, 15)],             // no such side
    [(12, 80)],             // a list that's out of order
    [(14, 10)],             // 丁 twice, with the same strokes
    [(12, 1)],              // 一 twice, with different strokes
    [(19, 0x88)],           // a rank beyond the last
    [(15, 0x50), (19, 4)],  // U+D809, which isn't a character
    [(26, 1)],              // a link beyond the last node
    [(28, 0b10_10_01_00)],  // a tip with two stems
    [(28, 0b11_01_01_00)],  // a part that's its own stem
    [(28, 0b11_01_00_10)],  // a tip before any part
    [(29, 1)],              // an unsplit piece with a stem
    [(30, 0)],              // a split with no stem
    [(30, 2)],              // a height that skips one
  ]

  for change in changes {
    var body = copy worked
    for (at, byte) in change { body[at] = byte }
    expect is_refused(body)
  }

  expect is_refused(worked + [0]) and is_refused(worked[..worked.size - 1])
}

test "a radical that contains itself is refused, whatever strokes it's said to have" {
  for strokes in 0..128 {
    expect is_refused(concat([[u8(1), 2, 2, 4, 0, 1, 0, 2, 1, u8(strokes), 1, 0], worked[8..]]))
  }
}
