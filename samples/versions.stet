// Has a table packed in a chosen version of the format, so that a test can try both.

import hanparts
import ../src/envelope
import ../src/forms

pub type Version = Int where 1 <= it <= 2

// One character with too many strokes for version 2 is enough to get version 1. It's in no other
// character, so only a search for no pieces finds it.
pub const filler = '龘'
pub const filler_strokes = 256

// Returns the text for a version, given one that would get version 2. If that has the filler
// already, `spare` is a character that it lacks.
pub fn text_for(version: Version, text: Str, spare: Char = filler) -> Text {
  if version == 1 { "{text}\n{spare} {filler_strokes}\n" } else { text }
}

pub data WrongVersion { found: u8? }

// Packs a table that would get version 2. With forms, it's version 3 around the one that's chosen.
pub fn pack_as(version: Version, text: Str, spare: Char = filler) -> List<u8> {
  file = hanparts.pack(text_for(version, text, spare))
  found = version_of(file)
  if found != u8(version) and found != forms.version { fail WrongVersion { found } }
  file
}

// Returns none if the bytes are too few to have a version.
pub fn version_of(file: [u8]) -> u8? { file.get(envelope.magic.size) }
