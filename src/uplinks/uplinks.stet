// The graph of version 1, as a file and in memory. Older files have this version, and so does a
// table that's too large for version 2. It only has upward links, from each piece to the nodes that
// have it as a part, since a search never needs to go down.
//
// Nodes are numbered in the order that results are shown in. So strokes and the high bits of ranks
// are stored once for a whole run of nodes, and links only point forward. A file holds, with each
// number in LEB128:
//
//   "hanparts", a byte for the version, and the number of nodes
//   for each run:   its strokes, its page, and the number of its nodes
//     for each node:  twice the step from the last rank in the run, plus 1 if it has links
//       if it has:      the size of its upward list in bytes
//         for each link:  8 times the step from the node or its last parent, plus the Side
//   a CRC-32 of all that, in four bytes with the lowest first

part proofs/uplinks

import cursor { Cursor }
import leb128
import ../envelope { LoadError }
import ../layout { Side }
import ../meaning { Part }
import ../nodes { Node, Rank }
import ../ranks { Ranks }
import ../source { Strokes }

const version: u8 = 1

// A page is a block of ranks. Groups and circled numbers have none, and are on the last page.
const page_size = 1 << 16
const unnamed_page = 17

type Page = Int where 0 <= it <= unnamed_page

// The nodes from `start` to before `end`, which have the same strokes and page.
type Run { start: Size, end: Size, strokes: Strokes, page: Page }

pub type Uplinks {
  runs: List<Run> = [],
  low_ranks: List<u16> = [],  // each node's rank within its page
  blocks: List<Block> = [],
  list_ends: List<u32> = [0],  // 0, and then where each upward list ends in `links`
  links: List<u8> = [],
  pub readonly entries: ProofOnly<List<Entry>> = proof_only([]),  // what the lists above stand for
}
  claim @blocks.size == (@low_ranks.size + block_size - 1) / block_size

// Most characters aren't a part of any other, so an empty list takes only a bit in one of these.
type Block { has_links: u64, lists_before: Size }

const block_size = 64

type Lane = Int where 0 <= it < block_size

inline fn Block.has(self, at: Lane) -> Bool { @has_links & (u64(1) << at) != 0 }

// Returns the number of a node's list, if it has one.
inline fn Block.number(self, at: Lane) -> Int {
  @lists_before + (@has_links & ((u64(1) << at) - 1)).count_ones()
}

pub fn Uplinks.node_count(self) -> Size { @low_ranks.size }

// Returns a character's node and its strokes.
pub fn Uplinks.find(self, character: Char) -> (Size, Strokes)? {
  proved require @is_sound()
  claim never panics
  claim terminates
  claim if result is some((node, strokes)) {
    node < @entries.size
      and @entries[node].name() == character
      and @entries[node].strokes == strokes
  }

  claim if result is none {
    every entry in @entries { entry.name() != character }
  }

  rank = nodes.rank_of(character)
  low = u16(rank % page_size)
  for at, run in @runs {
    invariant every node in 0..(if at == 0 { 0 } else { @runs[at - 1].end }) {
      @entries[node].rank != rank
    }

    prove every j in run.start..run.end {
      every i in run.start..j { @low_ranks[i] <= @low_ranks[j] }
    }

    if run.page != rank / page_size { continue }
    node = run.start + @low_ranks[run.start..run.end].partition_point(other => other < low)
    if node < run.end and @low_ranks[node] == low { return (node, run.strokes) }
  }

  none
}

// Returns a node's character and its strokes, or none if it has no name.
pub fn Uplinks.describe(self, node: Size) -> (Char, Strokes)? {
  proved require @is_sound(), node < @entries.size
  claim never panics
  claim result?.0 == @entries[node].name(),
    if result is some((_, strokes)) { strokes == @entries[node].strokes }

  run = @run_of(node)
  if run.page == unnamed_page { return none }
  (character_on(run.page, @low_ranks[node]) else panic("load checked each name"), run.strokes)
}

pub fn Uplinks.strokes_at(self, node: Size) -> Strokes {
  proved require @is_sound(), node < @entries.size
  claim never panics
  claim result == @entries[node].strokes

  @run_of(node).strokes
}

inline fn Uplinks.run_of(self, node: Size) -> Run {
  @runs[@runs.partition_point(other => other.end <= node)]
}

// Returns the places where a node is a part, in the order of the parents.
pub inline fn Uplinks.parents(self, node: Size) -> Parents {
  proved require @is_sound(), node < @entries.size
  claim never panics
  claim result.are(@entries[node].links)

  block = @blocks[node / block_size]
  prove @holds_list(node, @entries[node].list)
  if not block.has(node % block_size) { return Parents { list: [], parent: node } }
  number = block.number(node % block_size)
  Parents { list: @links[@list_ends[number]..@list_ends[number + 1]], parent: node }
}

pub type Parents { list: [u8], at: Int = 0, parent: Size }

pub spec fn Parents.are(self, links: [Link]) -> Bool {
  spells(@list, @at, @parent, links) and every link in links { link.parent <= 1 << 48 }
}

// Returns the next parent, and the side that the node is on there.
pub inline fn Parents.next(edit self, left: ProofOnly<List<Link>>) -> (Size, Side)? {
  proved require @are(left)
  claim never panics
  claim if result is some((parent, side)) {
    left.first() == Link { parent, side } and @are(left[1..])
  } else {
    left.is_empty()
  }

  if @at >= @list.size { return none }
  (step, side) = read_link(@list, edit @at) else panic("load checked each link")
  @parent += step
  (@parent, side)
}

fn character_on(page: Page, low_rank: u16) -> Char? {
  nodes.character_at(try Rank.of(page * page_size + low_rank))
}

inline fn read_link(list: [u8], edit at: Int) -> (Size, Side)? {
  code = try leb128.read(list, edit at)
  (try Size.of(Int(code / 8)), try Side.all.get(Int(code % 8)))
}

// Writes a file, given nodes in the order that `nodes.build` returns.
pub fn write(graph: [Node]) -> List<u8> {
  proved require nodes.is_in_order(graph), nodes.have_their_parts(graph)
  claim never panics
  claim terminates

  lists = upward_lists(graph)
  var out = envelope.begin(version), at = 0
  leb128.put(edit out, u64(graph.size))
  while at < graph.size {
    decreases graph.size - at

    end = run_end(graph, at)
    for number in [graph[at].strokes, place_of(graph[at]).0, end - at] {
      leb128.put(edit out, u64(number))
    }

    var previous = 0
    for node in at..end {
      invariant previous == if node == at { 0 } else { place_of(graph[node - 1]).1 }

      low_rank = place_of(graph[node]).1
      has_links = not lists[node].is_empty()
      leb128.put(edit out, u64(2 * (low_rank - previous) + Int(has_links)))
      if has_links { cursor.put_length_prefixed(edit out, lists[node]) }
      previous = low_rank
    }

    at = end
  }

  envelope.seal(out)
}

// Returns where the nodes end that have the same strokes and page as one.
fn run_end(graph: [Node], start: Size) -> Size {
  require start < graph.size
  claim start < result <= graph.size
  claim every node in start..result {
    graph[node].strokes == graph[start].strokes
      and place_of(graph[node]).0 == place_of(graph[start]).0
  }

  run = (graph[start].strokes, place_of(graph[start]).0)
  start
    + (graph[start..].find_where(node => (node.strokes, place_of(node).0) != run)
      else graph.size - start)
}

// Returns a node's page, and its rank within that page.
fn place_of(node: Node) -> (Int, Int) {
  rank = nodes.rank_of(node.name else return (unnamed_page, 0))
  (rank / page_size, rank % page_size)
}

fn upward_lists(graph: [Node]) -> List<List<u8>> {
  proved require nodes.have_their_parts(graph)
  claim never panics
  claim result.size == graph.size

  var lists = List.filled(graph.size, List<u8>()), last = List.filled_by(graph.size, at => at)
  for parent, node in graph {
    invariant every at, each in last { 0 <= each <= max(at, parent) }

    split = node.split else continue
    for (inner, side) in [(split.first, split.layout.first), (split.second, split.layout.second)] {
      leb128.put(edit lists[inner], u64(8 * (parent - last[inner]) + Int(side)))
      last[inner] = parent
    }
  }

  lists
}

// The checksum catches accidents. The other tests are for a file that was made to pass it, and
// cover all that a search relies on.
pub fn load(file: [u8]) -> Uplinks fails LoadError {
  claim never panics
  claim if succeeds { result.is_sound() }

  read_graph(envelope.open(file, version)) catch cursor.Error(_) { fail :damaged }
}

fn read_graph(body: [u8]) -> Uplinks fails LoadError | cursor.Error {
  claim if succeeds { result.is_sound() }

  var input = cursor.new(body), graph = Uplinks {}, seen = Ranks()
  node_count = input.varint_size()
  if node_count > input.remaining() { fail LoadError.damaged }

  // The strokes of each node's parts, added up as their links are read.
  var part_strokes = List.filled(node_count, u32(0))
  graph.low_ranks.reserve_exact(node_count)
  while graph.node_count() < node_count {
    invariant graph.node_count() == (graph.runs.last()?.end else 0)
      and graph.is_loading(node_count, part_strokes, seen)
    invariant if graph.runs.last() is some(last) {
      every entry in graph.entries {
        (entry.strokes, entry.rank / page_size) <= (Int(last.strokes), Int(last.page))
      }
    }

    decreases node_count - graph.node_count()

    run = read_run(edit input, graph.runs.last(), node_count)
    graph.runs.push(run)

    var low_rank = u16(0)
    for node in run.start..run.end {
      invariant graph.node_count() == node
        and graph.runs.last() == run
        and graph.is_loading(node_count, part_strokes, seen)

      code = input.varint_size()
      low_rank = u16.of(Int(low_rank) + code / 2) else fail LoadError.damaged
      list = input.bytes(if code % 2 == 1 { input.varint_size() } else { 0 })
      graph.load_node(run, low_rank, list, edit part_strokes, edit seen)
    }
  }

  if not input.is_at_end() { fail LoadError.damaged }
  graph.blocks.shrink_to_fit()
  graph.list_ends.shrink_to_fit()
  graph.links.shrink_to_fit()
  graph
}

fn read_run(edit input: Cursor, last: Run?, node_count: Size) -> Run
    fails LoadError | cursor.Error {
  strokes = Strokes.of(input.varint_size()) else fail LoadError.damaged
  page = Page.of(input.varint_size()) else fail LoadError.damaged
  size = input.varint_size()
  start = last?.end else 0
  if not 0 < size <= node_count - start { fail LoadError.damaged }
  if last is some(run) and (strokes, page) <= (run.strokes, run.page) { fail LoadError.damaged }
  Run { start, end: start + size, strokes, page }
}

// Checks a node against the earlier ones, and adds it.
inline fn Uplinks.load_node(
  edit self,
  run: Run,
  low_rank: u16,
  list: [u8],
  edit part_strokes: [u32],
  edit seen: Ranks,
) fails LoadError {
  spec rank = run.page * page_size + low_rank
  proved require @is_loading(part_strokes.size, part_strokes, seen),
    @runs.last() == run,
    run.start <= @entries.size < run.end <= part_strokes.size
  proved require every entry in @entries { (entry.strokes, entry.rank) <= (Int(run.strokes), rank) }
  claim never panics
  claim @runs == old @runs
  claim if succeeds {
    @is_loading(part_strokes.size, part_strokes, seen) and @entries.size == (old @entries).size + 1
  }

  claim if succeeds {
    every entry in @entries { (entry.strokes, entry.rank) <= (Int(run.strokes), rank) }
  }

  node = @node_count()
  spec entry = Entry { strokes: run.strokes, rank, list, links: links_in(list, 0, node) }
  if run.page != unnamed_page { check_name(run.page, low_rank, edit seen) }
  if part_strokes[node] != 0 and part_strokes[node] != run.strokes { fail :damaged }
  check_links(list, node, run, edit part_strokes)
  proof one_more_entry(@entries, entry, part_strokes.size)
  @add_node(low_rank, list, proof_only(entry))
  prove @has_runs()
}

// Checks that a name is a character's, and that no other node has it.
inline fn check_name(page: Page, low_rank: u16, edit seen: Ranks) fails LoadError {
  rank = u32(page * page_size + low_rank)
  if character_on(page, low_rank) is none or seen.has(rank) { fail :damaged }
  seen.add(rank)
}

// Checks that a node's parents are in later runs, and adds its strokes to each of theirs.
fn check_links(list: [u8], node: Size, run: Run, edit part_strokes: [u32]) fails LoadError {
  spec links = links_in(list, 0, node)
  claim never panics
  claim if succeeds {
    spells(list, 0, node, links)
      and every link in links { run.end <= link.parent < part_strokes.size }
  }

  claim if succeeds {
    every at, strokes in part_strokes {
      strokes == (old part_strokes)[at] + run.strokes * links_to(links, at)
    }
  }

  var at = 0, parent: Int = node
  spec var done = List<Link>()
  while at < list.size {
    invariant 0 <= at <= list.size
      and 0 <= parent <= max(node, part_strokes.size)
      and links == done + links_in(list, at, parent)
    invariant spells(list, 0, node, links) == spells(list, at, parent, links_in(list, at, parent))
    invariant every link in done { run.end <= link.parent < part_strokes.size }
    invariant every each, strokes in part_strokes {
      strokes == (old part_strokes)[each] + run.strokes * links_to(done, each)
    }

    (step, _side) = read_link(list, edit at) else fail :damaged
    parent += step
    if not run.end <= parent < part_strokes.size { fail :damaged }
    part_strokes[parent] = u32.of(Int(part_strokes[parent]) + run.strokes) else fail :damaged
    spec done = done + [Link { parent, side: _side }]
  }
}

fn Uplinks.add_node(edit self, low_rank: u16, list: [u8], entry: ProofOnly<Entry>) fails LoadError {
  proved require @has_lists(), entry.list == list, spells(list, 0, @entries.size, entry.links)
  claim never panics
  claim @runs == old @runs
  claim if succeeds {
    @has_lists()
      and @entries == old @entries + [entry]
      and @low_ranks == old @low_ranks + [low_rank]
  }

  node = @node_count()
  @low_ranks.push(low_rank)
  @entries = proof_only(@entries + [entry])
  if node % block_size == 0 {
    @blocks.push(Block { has_links: 0, lists_before: @list_ends.size - 1 })
  }

  proof later_bits_change_nothing(@blocks[node / block_size], node % block_size)
  if not list.is_empty() {
    @blocks[node / block_size].has_links |= u64(1) << (node % block_size)
    @list_ends.push(u32.of(@links.size + list.size) else fail :too_large)
    @links.extend(list)
  }

  prove every each in 0..node { @holds_list(each, @entries[each].list) }

  prove @holds_list(node, list)
}
