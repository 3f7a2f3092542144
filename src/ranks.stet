// A set of ranks, with which a loader makes sure that no character has two nodes.

import ./nodes { code_points }

// A character's rank, or the one after them all, which stands for any node with no name.
pub type Key = u32 where it <= code_points

const word_count = code_points / 64 + 1

pub type Ranks { words: List<u64> } where words.size == word_count

pub fn Ranks.new() -> Ranks {
  claim every rank: Key { not result.has(rank) }
  claim result.size() == 0

  Ranks { words: List.filled(word_count, u64(0)) }
}

pub inline fn Ranks.has(self, rank: Key) -> Bool { (@words[rank / 64] >> (rank % 64)) & 1 == 1 }

// The number of characters in the set.
pub inline fn Ranks.size(self) -> Int { @words[..word_count - 1].sum(word => word.count_ones()) }

pub inline fn Ranks.add(edit self, rank: Key) {
  claim every other: Key { @has(other) == (other == rank or (old self).has(other)) }
  claim @size() == (old self).size() + Int(rank < code_points and not (old self).has(rank))

  @words[rank / 64] |= u64(1) << (rank % 64)
}
