// Walks every process's mappings, and says who else uses each page that it comes to. It doesn't see
// the stretches, so their strays have to have been made mappings first.
//
// This takes two passes over the mappings. The first counts each span's users, and the second is
// the walk. Both finish one process before they start the next, so a span only has to remember its
// latest visitor to recognize an alias.
import ./capture { Amount, Capture, Location, Store, Virtual, address_of, store_of }
import ./shares { Users }
import ./spans { Spans }

// A stretch of one mapping, all of whose pages have the same users.
pub data Piece {
  region: Size,  // an index into the capture's regions
  virtual: Virtual,
  location: Location,
  size: Size,
  users: Users,
  rank: u32,       // how many of the users have a lower pid
  is_alias: Bool,  // whether the process also maps these pages at a lower address
  is_stand_in: Bool,
} where rank < users

pub fn Piece.store(self) -> Store { store_of(@location) }

// Returns the bytes that the process pays for.
pub fn Piece.share(self) -> Int {
  if @is_alias { 0 } else { shares.share(address_of(@location), @size, @users, @rank) }
}

pub fn Piece.without_first(self, bytes: Size) -> Piece {
  require bytes < @size

  Piece { ..self, virtual: @virtual + bytes, location: @location + bytes, size: @size - bytes }
}

// No process has pid 0. An optional pid would make each tally a third larger.
type Tally { users: u32 = 0, users_walked: u32 = 0, last_pid: u32 = 0 }

// Gives the pieces in order of pid, and then of virtual address.
pub type Walk {
  capture: read Capture,
  spans: Spans,
  tallies: List<Tally>,  // one for each span

  // Where the next piece is. The span only applies once a part of the mapping has been walked.
  region: Size = 0,
  mappings_walked: Size = 0,
  bytes_walked: Size = 0,
  span: Size = 0,
}

pub fn Walk.new(capture: Capture) -> Walk {
  spans = Spans(capture.mappings)
  var tallies = List.filled(spans.count(), Tally {})
  for region in capture.regions {
    spans.visit(capture.mappings, region, edit tallies, (_, edit tally) => {
      tally.users += u32(Int(tally.last_pid != region.pid))
      tally.last_pid = region.pid
    })
  }

  Walk { capture, spans, tallies }
}

// Returns the bytes that at least one process maps.
pub fn Walk.in_use(self) -> Amount {
  var in_use = Amount {}
  for span, tally in @tallies {
    start = @spans.edges[span]
    if tally.users > 0 { in_use.add(store_of(start), @spans.edges[span + 1] - start) }
  }

  in_use
}

pub Walk is Iterator {
  fn next(edit self) -> Piece? {
    while @mappings_walked == @capture.mappings_of(try @capture.regions.get(@region)).size {
      @region += 1
      @mappings_walked = 0
    }

    region = @capture.regions[@region]
    index = region.first_mapping + @mappings_walked
    mapping = @capture.mappings[index]
    if @bytes_walked == 0 {
      @spans.prefetch_after(index, @tallies)
      @span = @spans.first[index]
    }

    // Until a span's first visit, its last_pid is left over from the count.
    edit tally = @tallies[@span]
    is_alias = tally.users_walked > 0 and tally.last_pid == region.pid
    if not is_alias { tally.users_walked += 1 }
    tally.last_pid = region.pid

    location = mapping.location + @bytes_walked
    piece = Piece {
      region: @region,
      virtual: mapping.virtual + @bytes_walked,
      location,
      size: @spans.edges[@span + 1] - location,
      users: tally.users,
      rank: tally.users_walked - 1,
      is_alias,
      is_stand_in: mapping.is_stand_in,
    }

    @span += 1
    @bytes_walked += piece.size
    if @bytes_walked == mapping.size() {
      @mappings_walked += 1
      @bytes_walked = 0
    }

    piece
  }
}
