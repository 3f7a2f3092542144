// What every packed file has around its body: "hanparts" and a byte for the version before it, and
// a CRC-32 of all that after it, in four bytes with the lowest first.

import crc

pub const magic = "hanparts"

pub type LoadError = not_an_index | other_version(u8) | damaged | too_large

LoadError is Shown {
  fn text(self) -> Text {
    match self {
      :not_an_index => "these bytes aren't a packed table of characters"
      :other_version(found) => "the packed table has version {found} of the format, not 1 to 3"
      :damaged => "the packed table is damaged or incomplete"
      :too_large => "the packed table's links take 4 GiB or more"
    }
  }
}

pub fn begin(version: u8) -> List<u8> { concat([magic, [version]]) }

pub fn seal(take file: List<u8>) -> List<u8> {
  file.put_le32(crc.crc32(0, file))
  file
}

pub fn has_version(file: [u8], version: u8) -> Bool { file.get(magic.size) == version }

// Returns a file's body.
pub fn open(file: [u8], version: u8) -> [u8] fails LoadError {
  claim never panics

  rest = file.strip_prefix(magic) else fail :not_an_index
  if rest.first() is some(found) and found != version { fail :other_version(found) }
  if rest.size < 5 { fail :damaged }
  if crc.crc32(0, file[..file.size - 4]) != file.load_le32(file.size - 4) { fail :damaged }
  rest[1..rest.size - 4]
}
