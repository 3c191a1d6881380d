// Walks every process's mappings, and says who else uses each page that it comes to. It doesn't see
// the stretches, so their strays have to have been made mappings first.
//
// This takes two passes over the mappings. The first counts each span's users, and the second is
// the walk. Both finish one process before they start the next, so a span only has to remember its
// latest visitor to recognize an alias.
part proofs/walk

import ./capture { Capture, are_in_order }
import ./ownership { covers, maps, pid_limit, rank_of, users_of }
import ./shares { Users }
import ./spans { Spans }
import ./units {
  Amount, Location, PageBits, Pid, Store, Virtual, address_of, physical_limit, store_of,
}

// A part of one mapping, all of whose pages have the same users.
pub data Piece {
  region: Size,  // an index into the capture's regions
  virtual: Virtual,
  location: Location,
  size: Size,
  users: Users,
  rank: u32,       // how many of the users have a lower pid
  is_alias: Bool,  // whether the process also maps these pages at a lower address
  is_stand_in: Bool,
} where rank < users

pub fn Piece.store(self) -> Store { store_of(@location) }

// Returns the bytes that the process pays for.
pub fn Piece.share(self) -> Int {
  if @is_alias { 0 } else { shares.share(address_of(@location), @size, @users, @rank) }
}

pub fn Piece.without_first(self, bytes: Size) -> Piece {
  require bytes < @size

  Piece { ..self, virtual: @virtual + bytes, location: @location + bytes, size: @size - bytes }
}

// No process has pid 0. An optional pid would make each tally a third larger.
type Tally { users: u32 = 0, users_walked: u32 = 0, last_pid: u32 = 0 }

// Where the next piece is. The span only applies once a part of the mapping has been walked.
data Position {
  region: Size = 0,
  mappings_walked: Size = 0,
  bytes_walked: Size = 0,
  span: Size = 0,
}

// Gives the pieces in order of pid, and then of virtual address.
pub type Walk {
  pub readonly capture: read Capture,
  spans: Spans,
  tallies: List<Tally>,  // one for each span
  at: Position = Position {},
}
  claim can_walk(@capture, @spans) and @at.is_in(@capture, @spans)
  claim are_tallied(@capture, @spans, @tallies, @at)

// Whether a piece has been given for this process and this byte.
pub spec fn Walk.has_given(self, pid: Int, byte: Int) -> Bool { @at.is_past(@capture, pid, byte) }

// Whether the piece's process maps all of it, and has the piece's rank among the piece's users.
pub spec fn Piece.is_true_of(self, capture: Capture, pid: Int) -> Bool {
  capture.regions.get(@region)?.pid == pid
    and @location + @size <= @store().base + physical_limit
    and every byte in @location..@location + @size {
      maps(capture, pid, byte)
        and users_of(capture, byte) == @users
        and rank_of(capture, pid, byte) == @rank
    }
}

pub fn Walk.new(capture: Capture) -> Walk {
  require capture.blocks.is_empty(), capture.regions.is_sorted_by(region => region.pid)
  claim identical(result.capture, capture)
  claim every pid: Pid {
    every byte: Location { not result.has_given(pid, byte) }
  }

  spans = Spans(capture.mappings)
  tallies = count_users(capture, spans)
  Walk { capture, spans, tallies }
}

fn count_users(capture: Capture, spans: Spans) -> List<Tally> {
  proved require can_walk(capture, spans)
  claim are_tallied(capture, spans, result, Position {})

  var tallies = List.filled(spans.count(), Tally {})
  for number, region in capture.regions {
    // The tallies are right for the regions before this one.
    invariant are_counted(capture, spans, tallies, number, 0)

    proof region_starts(capture, spans, tallies, number)
    for index in region.first_mapping..region.end_mapping {
      spec before = tallies
      spans.prefetch_after(index, tallies)
      (first, end) = spans.range_of(capture.mappings, index)
      add_user(edit tallies, first, end, region.pid)
      proof mapping_is_counted(capture, spans, before, tallies, number, index, first, end)
    }

    proof region_ends(capture, spans, tallies, number)
  }

  proof all_are_counted(capture, spans, tallies)
  tallies
}

inline fn add_user(edit tallies: [Tally], first: Size, end: Size, pid: Pid) {
  claim every span, tally in old tallies {
    tallies[span] == if first <= span < end { tally.with_user(pid) } else { tally }
  }

  for span in first..end { tallies[span] = tallies[span].with_user(pid) }
}

inline fn Tally.with_user(self, pid: Pid) -> Tally {
  Tally { users: @users + u32(Int(@last_pid != pid)), last_pid: pid }
}

// Returns the bytes that at least one process maps.
pub fn Walk.in_use(self) -> Amount {
  var in_use = Amount {}
  for span, tally in @tallies {
    start = @spans.edges[span]
    if tally.users > 0 { in_use.add(store_of(start), @spans.edges[span + 1] - start) }
  }

  in_use
}

pub Walk is Iterator {
  fn next(edit self) -> Piece? {
    claim identical(@capture, old @capture)
    claim if result is some(piece) {
      is_step(old self, piece, self)
    } else {
      (old self).has_given_all()
    }

    @at.skip_finished(@capture, proof_only(@spans))
    if @at.region == @capture.regions.size {
      proof ends_past_everything(@capture, @at)
      return none
    }

    @take_piece()
  }
}

// A piece is an alias just if its process has been given those bytes before.
pub spec fn is_step(before: Walk, piece: Piece, after: Walk) -> Bool {
  own = before.capture.regions.get(piece.region)?.pid else return false
  piece.is_true_of(before.capture, own) and every pid: Pid {
    every byte: Location {
      if pid == own and piece.location <= byte < piece.location + piece.size {
        after.has_given(pid, byte) and before.has_given(pid, byte) == piece.is_alias
      } else {
        after.has_given(pid, byte) == before.has_given(pid, byte)
      }
    }
  }
}

pub spec fn Walk.has_given_all(self) -> Bool {
  every pid: Pid {
    every byte: Location { @has_given(pid, byte) == maps(@capture, pid, byte) }
  }
}

// Skips the regions that have no mappings left.
inline fn Position.skip_finished(edit self, capture: Capture, spans: ProofOnly<Spans>) {
  proved require @is_in(capture, spans)
  claim @is_in(capture, spans), is_same_place(capture, old self, self)
  claim @region == capture.regions.size or @has_piece(capture)

  while capture.regions.get(@region) is some(region)
      and @mappings_walked == capture.mappings_of(region).size {
    proof region_is_finished(capture, spans, self)
    (@region, @mappings_walked, @bytes_walked, @span) = (@region + 1, 0, 0, 0)
  }
}

inline fn Walk.take_piece(edit self) -> Piece {
  proved require @at.has_piece(@capture)
  claim identical(@capture, old @capture), is_step(old self, result, self)

  spec (before, tallies) = (@at, @tallies)
  region = @capture.regions[@at.region]
  index = region.first_mapping + @at.mappings_walked
  mapping = @capture.mappings[index]
  if @at.bytes_walked == 0 { @spans.prefetch_after(index, @tallies) }
  span = if @at.bytes_walked == 0 { @spans.first[index] } else { @at.span }

  // Until a span's first visit, its last_pid is left over from the count.
  edit tally = @tallies[span]
  is_alias = tally.users_walked > 0 and tally.last_pid == region.pid
  if not is_alias { tally.users_walked += 1 }
  tally.last_pid = region.pid

  location = mapping.location + @at.bytes_walked
  piece = Piece {
    region: @at.region,
    virtual: mapping.virtual + @at.bytes_walked,
    location,
    size: @spans.edges[span + 1] - location,
    users: tally.users,
    rank: tally.users_walked - 1,
    is_alias,
    is_stand_in: mapping.is_stand_in,
  }

  @at.span = span + 1
  @at.bytes_walked += piece.size
  if @at.bytes_walked == mapping.size() {
    @at.mappings_walked += 1
    @at.bytes_walked = 0
  }

  proof {
    span_is_passed(@capture, @spans, before, span, @at)
    piece_is_tallied(@capture, @spans, tallies, @tallies, before, @at, span, piece)
  }

  piece
}
