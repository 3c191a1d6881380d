// Why a walk's pieces have the right users and ranks, and which of them are aliases.
part of walk

import ./passes { are_spans_of, has_met }

spec fn can_walk(capture: Capture, spans: Spans) -> Bool {
  are_spans_of(capture, spans) and are_in_order(capture.regions)
}

// Both passes keep, for each byte, how many processes they've seen there and the last of them.

spec fn is_count_of(count: Int, last: Int, is_seen: fn(Int) -> Bool) -> Bool {
  count == range_list(1, pid_limit).count(is_seen)
    and (count == 0
      or (1 <= last < pid_limit
        and is_seen(last)
        and every pid: Pid { pid <= last or not is_seen(pid) }))
}

// Processes come in order of pid, so one that was seen before must have been the last.
proof fn sees_a_process(
  count: Int,
  last: Int,
  own: Pid,
  was: fn(Int) -> Bool,
  now: fn(Int) -> Bool,
) {
  require is_count_of(count, last, was)
  require every pid: Pid {
    (pid <= own or not was(pid)) and now(pid) == (was(pid) or pid == own)
  }

  claim was(own) == (count > 0 and last == own)
  claim is_count_of(count + Int(not was(own)), own, now)
  claim range_list(1, own).count(was) == count - Int(was(own))

  count_differs_at(range_list(1, pid_limit), own - 1, was, now)
  count_range(range_list(own + 1, pid_limit), was)
}

spec fn was_met(capture: Capture, number: Int, index: Int, pid: Int, byte: Int) -> Bool {
  opaque
  any bits: PageBits { has_met(capture, number, index, pid, byte, bits) }
}

// A pass has met all of the processes with lower pids than this region's, and none with higher.
proof fn meets_in_order(capture: Capture, number: Size, index: Int, byte: Int) {
  require capture.blocks.is_empty(), are_in_order(capture.regions), number < capture.regions.size

  spec own = capture.regions[number].pid
  claim every pid: Pid {
    pid == own
      or was_met(capture, number, index, pid, byte) == (pid < own and maps(capture, pid, byte))
  }

  passes.meets_everything(capture, byte)
  prove every pid: Pid {
    every bits: PageBits {
      pid == own
        or has_met(capture, number, index, pid, byte, bits)
          == (pid < own and has_met(capture, capture.regions.size, 0, pid, byte, bits))
    }
  }
}

// The first pass.

spec fn is_counted(capture: Capture, tally: Tally, number: Int, index: Int, byte: Int) -> Bool {
  opaque
  tally.users_walked == 0
    and (tally.users > 0 or tally.last_pid == 0)
    and is_count_of(tally.users, tally.last_pid, pid => was_met(capture, number, index, pid, byte))
}

spec fn are_counted(
  capture: Capture,
  spans: Spans,
  tallies: [Tally],
  number: Int,
  index: Int,
) -> Bool {
  tallies.size == spans.count() and every span, tally in tallies {
    every byte: Location {
      if spans.holds(span, byte) { is_counted(capture, tally, number, index, byte) }
    }
  }
}

proof fn region_starts(capture: Capture, spans: Spans, tallies: [Tally], number: Size) {
  require number < capture.regions.size, are_counted(capture, spans, tallies, number, 0)

  spec first = capture.regions[number].first_mapping
  claim are_counted(capture, spans, tallies, number, first)

  prove every byte: Location {
    every tally: Tally {
      if is_counted(capture, tally, number, 0, byte) {
        is_counted(capture, tally, number, first, byte)
      }
    }
  } by {
    prove every pid: Pid {
      was_met(capture, number, 0, pid, byte) == was_met(capture, number, first, pid, byte)
    }
  }
}

proof fn region_ends(capture: Capture, spans: Spans, tallies: [Tally], number: Size) {
  require number < capture.regions.size

  spec end = capture.regions[number].end_mapping

  require are_counted(capture, spans, tallies, number, end)

  claim are_counted(capture, spans, tallies, number + 1, 0)

  prove every byte: Location {
    every tally: Tally {
      if is_counted(capture, tally, number, end, byte) {
        is_counted(capture, tally, number + 1, 0, byte)
      }
    }
  } by {
    prove every pid: Pid {
      was_met(capture, number, end, pid, byte) == was_met(capture, number + 1, 0, pid, byte)
    }
  }
}

proof fn mapping_is_counted(
  capture: Capture,
  spans: Spans,
  before: [Tally],
  tallies: [Tally],
  number: Size,
  index: Size,
  first: Size,
  end: Size,
) {
  require number < capture.regions.size,
    index < capture.mappings.size,
    first < end < spans.edges.size

  spec region = capture.regions[number]
  spec mapping = capture.mappings[index]

  require region.first_mapping <= index < region.end_mapping, can_walk(capture, spans)
  require spans.edges[first] == mapping.location, spans.edges[end] == mapping.end()
  require are_counted(capture, spans, before, number, index), tallies.size == before.size
  require every span, tally in before {
    tallies[span] == if first <= span < end { tally.with_user(region.pid) } else { tally }
  }

  claim are_counted(capture, spans, tallies, number, index + 1)

  prove every span, tally in tallies {
    every byte: Location {
      if spans.holds(span, byte) { is_counted(capture, tally, number, index + 1, byte) }
    }
  } by {
    prove covers(mapping, byte) == (first <= span < end)
    prove is_counted(capture, before[span], number, index, byte)
    passes.meets_a_mapping(capture, number, index, byte)
    prove every pid: Pid {
      was_met(capture, number, index + 1, pid, byte)
        == (was_met(capture, number, index, pid, byte)
          or (pid == region.pid and first <= span < end))
    }

    if first <= span < end {
      meets_in_order(capture, number, index, byte)
      sees_a_process(
        before[span].users,
        before[span].last_pid,
        region.pid,
        pid => was_met(capture, number, index, pid, byte),
        pid => was_met(capture, number, index + 1, pid, byte),
      )
    }
  }
}

proof fn all_are_counted(capture: Capture, spans: Spans, tallies: [Tally]) {
  require can_walk(capture, spans), are_counted(capture, spans, tallies, capture.regions.size, 0)
  claim are_tallied(capture, spans, tallies, Position {})

  prove every byte: Location {
    every tally: Tally {
      if is_counted(capture, tally, capture.regions.size, 0, byte) {
        is_tallied(capture, tally, Position {}, byte)
      }
    }
  } by {
    passes.meets_everything(capture, byte)
    prove every pid: Pid {
      was_met(capture, capture.regions.size, 0, pid, byte) == maps(capture, pid, byte)
    }

    prove every pid: Pid { not Position {}.is_past(capture, pid, byte) }
  }
}

// The second pass.

spec fn Position.index(self, capture: Capture) -> Int {
  region = capture.regions.get(@region) else return 0
  region.first_mapping + @mappings_walked
}

spec fn Position.has_piece(self, capture: Capture) -> Bool {
  capture.regions.get(@region) is some(region)
    and @index(capture) < region.end_mapping <= capture.mappings.size
}

spec fn Position.is_in(self, capture: Capture, spans: Spans) -> Bool {
  region =
    capture.regions.get(@region) else return @region == capture.regions.size and @bytes_walked == 0
  if @bytes_walked == 0 { return @index(capture) <= region.end_mapping }
  mapping = capture.mappings.get(@index(capture)) else return false
  @has_piece(capture)
    and @bytes_walked < mapping.size()
    and spans.edges.get(@span) == mapping.location + @bytes_walked
}

spec fn Position.is_past(self, capture: Capture, pid: Int, byte: Int) -> Bool {
  opaque
  is_in_this_mapping = capture.regions.get(@region)?.pid == pid
    and capture.mappings.get(@index(capture)) is some(mapping)
    and mapping.location <= byte < mapping.location + @bytes_walked
  is_in_this_mapping or was_met(capture, @region, @index(capture), pid, byte)
}

spec fn is_same_place(capture: Capture, before: Position, after: Position) -> Bool {
  every pid: Pid {
    every byte: Location {
      after.is_past(capture, pid, byte) == before.is_past(capture, pid, byte)
    }
  }
}

spec fn is_tallied(capture: Capture, tally: Tally, at: Position, byte: Int) -> Bool {
  opaque
  tally.users == users_of(capture, byte)
    and is_count_of(tally.users_walked, tally.last_pid, pid => at.is_past(capture, pid, byte))
}

spec fn are_tallied(capture: Capture, spans: Spans, tallies: [Tally], at: Position) -> Bool {
  tallies.size == spans.count() and every span, tally in tallies {
    every byte: Location {
      if spans.holds(span, byte) { is_tallied(capture, tally, at, byte) }
    }
  }
}

proof fn region_is_finished(capture: Capture, spans: Spans, at: Position) {
  require at.is_in(capture, spans), capture.regions.get(at.region)?.end_mapping == at.index(capture)

  spec next = Position { region: at.region + 1 }
  claim every byte: Location {
    every pid: Pid {
      next.is_past(capture, pid, byte) == at.is_past(capture, pid, byte)
    }
  }
}

proof fn ends_past_everything(capture: Capture, at: Position) {
  require capture.blocks.is_empty(), at.region == capture.regions.size
  claim every byte: Location {
    every pid: Pid { at.is_past(capture, pid, byte) == maps(capture, pid, byte) }
  }
}

// Whether the two positions are just one span of one process apart.
spec fn is_span_between(
  capture: Capture,
  spans: Spans,
  before: Position,
  span: Size,
  after: Position,
) -> Bool {
  own = capture.regions.get(before.region)?.pid else return false
  span < spans.count() and every byte: Location {
    (maps(capture, own, byte) or not spans.holds(span, byte)) and every pid: Pid {
      after.is_past(capture, pid, byte)
        == (before.is_past(capture, pid, byte) or (pid == own and spans.holds(span, byte)))
    }
  }
}

proof fn span_is_passed(
  capture: Capture,
  spans: Spans,
  before: Position,
  span: Size,
  after: Position,
) {
  require can_walk(capture, spans), before.is_in(capture, spans), before.has_piece(capture)

  spec mapping = capture.mappings[before.index(capture)]
  spec own = capture.regions[before.region].pid

  require span < spans.count(), spans.edges[span] == mapping.location + before.bytes_walked

  spec is_last = spans.edges[span + 1] == mapping.end()

  require after.region == before.region, after.span == span + 1
  require after.mappings_walked == before.mappings_walked + Int(is_last)
  require after.bytes_walked == if is_last { 0 } else { spans.edges[span + 1] - mapping.location }

  claim after.is_in(capture, spans), is_span_between(capture, spans, before, span, after)
  claim spans.edges[span + 1] <= store_of(spans.edges[span]).base + physical_limit

  prove spans.edges[span + 1] <= mapping.end()
  prove every byte: Location {
    if spans.holds(span, byte) { maps(capture, own, byte) }
  }

  prove every byte: Location {
    every pid: Pid {
      after.is_past(capture, pid, byte)
        == (before.is_past(capture, pid, byte) or (pid == own and spans.holds(span, byte)))
    }
  } by {
    passes.meets_a_mapping(capture, before.region, before.index(capture), byte)
  }
}

proof fn piece_is_tallied(
  capture: Capture,
  spans: Spans,
  was: [Tally],
  now: [Tally],
  before: Position,
  after: Position,
  span: Size,
  piece: Piece,
) {
  require can_walk(capture, spans), are_tallied(capture, spans, was, before)
  require is_span_between(capture, spans, before, span, after)

  spec own = capture.regions[before.region].pid
  spec tally = was[span]

  require piece.is_alias == (tally.users_walked > 0 and tally.last_pid == own)
  require piece.users == tally.users, piece.rank == tally.users_walked - Int(piece.is_alias)
  require now
    == was.with_item_at(span, Tally { ..tally, users_walked: piece.rank + 1, last_pid: own })

  claim are_tallied(capture, spans, now, after)
  claim every byte: Location {
    if spans.holds(span, byte) {
      before.is_past(capture, own, byte) == piece.is_alias
        and users_of(capture, byte) == piece.users
        and rank_of(capture, own, byte) == piece.rank
    }
  }

  prove every byte: Location {
    if spans.holds(span, byte) {
      is_tallied(capture, now[span], after, byte)
        and before.is_past(capture, own, byte) == piece.is_alias
        and users_of(capture, byte) == piece.users
        and rank_of(capture, own, byte) == piece.rank
    }
  } by {
    meets_in_order(capture, before.region, before.index(capture), byte)
    prove every pid: Pid {
      pid == own or before.is_past(capture, pid, byte) == (pid < own and maps(capture, pid, byte))
    }

    sees_a_process(
      tally.users_walked,
      tally.last_pid,
      own,
      pid => before.is_past(capture, pid, byte),
      pid => after.is_past(capture, pid, byte),
    )
  }

  prove every byte: Location {
    every other: Tally {
      if not spans.holds(span, byte) and is_tallied(capture, other, before, byte) {
        is_tallied(capture, other, after, byte)
      }
    }
  }
}
