part of usage

import ./counting

// One figure of all of a process's regions.
spec fn charged(regions: [Region], by_region: [Usage], pid: Int, figure: Figure) -> Int {
  opaque
  range_list(0, by_region.size).sum(index => charged_to(regions, by_region, index, pid, figure))
}

spec fn charged_to(
  regions: [Region],
  by_region: [Usage],
  index: Int,
  pid: Int,
  figure: Figure,
) -> Int {
  if regions.get(index)?.pid == pid and by_region.get(index) is some(usage) {
    usage.of(figure)
  } else {
    0
  }
}

// The part of a process's figure that the walk has got to.
spec fn given(walk: Walk, pid: Int, figure: Figure) -> Int {
  opaque
  bytes_where(figure.store, byte => is_given(walk, pid, figure, byte))
}

spec fn is_given(walk: Walk, pid: Int, figure: Figure, byte: Int) -> Bool {
  walk.has_given(pid, byte) and counts_in(walk.capture, pid, figure, byte)
}

spec fn has_charged(walk: Walk, at_first: [Usage], by_region: [Usage]) -> Bool {
  regions = walk.capture.regions
  by_region.size == regions.size and every pid: Pid {
    every figure: Figure {
      charged(regions, by_region, pid, figure)
        == charged(regions, at_first, pid, figure) + given(walk, pid, figure)
    }
  }
}

proof fn nothing_is_given(walk: Walk) {
  require every pid: Pid {
    every byte: Location { not walk.has_given(pid, byte) }
  }

  claim every pid: Pid {
    every figure: Figure { given(walk, pid, figure) == 0 }
  }
}

proof fn everything_is_given(walk: Walk) {
  require walk.has_given_all()
  claim every pid: Pid {
    every figure: Figure {
      given(walk, pid, figure) == figure_of(walk.capture, pid, figure)
    }
  }
}

// A piece's charge is the number of its bytes that count toward the figure.
proof fn charge_is_right(capture: Capture, pid: Pid, piece: Piece, figure: Figure) {
  require piece.is_true_of(capture, pid), not piece.is_alias

  spec bytes = range_list(piece.location, piece.location + piece.size)
  claim charge_for(piece).of(figure) == bytes.count(byte => counts_in(capture, pid, figure, byte))

  counting.figure_of_extent(
    capture, pid, figure, piece.location, piece.size, piece.users, piece.rank,
  )
}

proof fn piece_is_given(before: Walk, piece: Piece, after: Walk, pid: Pid, figure: Figure) {
  require is_step(before, piece, after), identical(before.capture, after.capture)

  spec is_own =
    before.capture.regions.get(piece.region)?.pid == pid and piece.store() == figure.store
  claim given(after, pid, figure)
    == given(before, pid, figure) + if is_own { charge_for(piece).of(figure) } else { 0 }

  if is_own and not piece.is_alias {
    (start, end) = (piece.location, piece.location + piece.size)
    charge_is_right(before.capture, pid, piece, figure)
    counting.counts_differ_in(
      figure.store,
      start,
      end,
      byte => is_given(before, pid, figure, byte),
      byte => is_given(after, pid, figure, byte),
    )
    count_range(range_list(start, end), byte => is_given(before, pid, figure, byte))
    count_same(
      range_list(start, end),
      byte => is_given(after, pid, figure, byte),
      byte => counts_in(before.capture, pid, figure, byte),
    )
  } else {
    prove every byte in figure.store.base..figure.store.base + physical_limit {
      is_given(after, pid, figure, byte) == is_given(before, pid, figure, byte)
    }
  }
}

proof fn piece_is_charged(
  before: Walk,
  piece: Piece,
  after: Walk,
  at_first: [Usage],
  was: [Usage],
  now: [Usage],
) {
  require is_step(before, piece, after), identical(before.capture, after.capture)
  require has_charged(before, at_first, was), now.size == was.size
  require every index, usage in was { index == piece.region or now[index] == usage }
  require every figure: Figure {
    now[piece.region].of(figure) - was[piece.region].of(figure)
      == if piece.store() == figure.store { charge_for(piece).of(figure) } else { 0 }
  }

  claim has_charged(after, at_first, now)

  regions = before.capture.regions
  prove every pid: Pid {
    every figure: Figure {
      charged(regions, now, pid, figure) - charged(regions, was, pid, figure)
        == given(after, pid, figure) - given(before, pid, figure)
    }
  } by {
    piece_is_given(before, piece, after, pid, figure)
    sum_differs_at(
      range_list(0, was.size),
      piece.region,
      index => charged_to(regions, was, index, pid, figure),
      index => charged_to(regions, now, index, pid, figure),
    )
  }
}
