// Why a survey's figures count just the bytes that they should.
part of usage

import ./counting { bytes_of_frame }
import ./singles { Singles }

// One figure of all of a process's regions.
spec fn charged(regions: [Region], by_region: [Usage], pid: Int, figure: Figure) -> Int {
  opaque
  range_list(0, by_region.size).sum(index => charged_to(regions, by_region, index, pid, figure))
}

spec fn charged_to(
  regions: [Region],
  by_region: [Usage],
  index: Int,
  pid: Int,
  figure: Figure,
) -> Int {
  if regions.get(index)?.pid == pid and by_region.get(index) is some(usage) {
    usage.of(figure)
  } else {
    0
  }
}

spec fn are_right(capture: Capture, by_region: [Usage]) -> Bool {
  regions = capture.regions
  by_region.size == regions.size and every pid: Pid {
    every figure: Figure {
      charged(regions, by_region, pid, figure) == figure_of(capture, pid, figure)
    }
  }
}

spec fn have_same_pids(regions: [Region], others: [Region]) -> Bool {
  regions.size == others.size and every index, region in regions { region.pid == others[index].pid }
}

proof fn only_pids_matter(regions: [Region], others: [Region], by_region: [Usage]) {
  require have_same_pids(regions, others)
  claim every pid: Pid {
    every figure: Figure {
      charged(regions, by_region, pid, figure) == charged(others, by_region, pid, figure)
    }
  }
}

// First, the walk charges each process for its mappings.

// The part of a process's figure that the walk has got to.
spec fn given(walk: Walk, pid: Int, figure: Figure) -> Int {
  opaque
  bytes_where(figure.store, byte => is_given(walk, pid, figure, byte))
}

spec fn is_given(walk: Walk, pid: Int, figure: Figure, byte: Int) -> Bool {
  walk.has_given(pid, byte) and counts_in(walk.capture, pid, figure, byte)
}

spec fn has_charged(walk: Walk, at_first: [Usage], by_region: [Usage]) -> Bool {
  regions = walk.capture.regions
  by_region.size == regions.size and every pid: Pid {
    every figure: Figure {
      charged(regions, by_region, pid, figure)
        == charged(regions, at_first, pid, figure) + given(walk, pid, figure)
    }
  }
}

proof fn everything_is_given(walk: Walk) {
  require walk.has_given_all()
  claim every pid: Pid {
    every figure: Figure {
      given(walk, pid, figure) == figure_of(walk.capture, pid, figure)
    }
  }
}

// A piece's charge is the number of its bytes that count toward the figure.
proof fn charge_is_right(capture: Capture, pid: Pid, piece: Piece, figure: Figure) {
  require piece.is_true_of(capture, pid), not piece.is_alias

  spec bytes = range_list(piece.location, piece.location + piece.size)
  claim charge_for(piece).of(figure) == bytes.count(byte => counts_in(capture, pid, figure, byte))

  counting.figure_of_extent(
    capture, pid, figure, piece.location, piece.size, piece.users, piece.rank,
  )
}

proof fn piece_is_given(before: Walk, piece: Piece, after: Walk, pid: Pid, figure: Figure) {
  require is_step(before, piece, after), identical(before.capture, after.capture)

  spec is_own =
    before.capture.regions.get(piece.region)?.pid == pid and piece.store() == figure.store
  claim given(after, pid, figure)
    == given(before, pid, figure) + if is_own { charge_for(piece).of(figure) } else { 0 }

  if is_own and not piece.is_alias {
    (start, end) = (piece.location, piece.location + piece.size)
    charge_is_right(before.capture, pid, piece, figure)
    counting.counts_differ_in(
      figure.store,
      start,
      end,
      byte => is_given(before, pid, figure, byte),
      byte => is_given(after, pid, figure, byte),
    )
    count_range(range_list(start, end), byte => is_given(before, pid, figure, byte))
    count_same(
      range_list(start, end),
      byte => is_given(after, pid, figure, byte),
      byte => counts_in(before.capture, pid, figure, byte),
    )
  }
}

proof fn piece_is_charged(
  before: Walk,
  piece: Piece,
  after: Walk,
  at_first: [Usage],
  was: [Usage],
  now: [Usage],
) {
  require is_step(before, piece, after), identical(before.capture, after.capture)
  require has_charged(before, at_first, was), now.size == was.size
  require every index, usage in was { index == piece.region or now[index] == usage }
  require every figure: Figure {
    now[piece.region].of(figure) - was[piece.region].of(figure)
      == if piece.store() == figure.store { charge_for(piece).of(figure) } else { 0 }
  }

  claim has_charged(after, at_first, now)

  regions = before.capture.regions
  prove every pid: Pid {
    every figure: Figure {
      charged(regions, now, pid, figure) - charged(regions, was, pid, figure)
        == given(after, pid, figure) - given(before, pid, figure)
    }
  } by {
    piece_is_given(before, piece, after, pid, figure)
    sum_differs_at(
      range_list(0, was.size),
      piece.region,
      index => charged_to(regions, was, index, pid, figure),
      index => charged_to(regions, now, index, pid, figure),
    )
  }
}

// The zones charge it for its single pages, and each stretch's charge goes to just one region.

spec fn is_of_stretches(usage: Usage, found: PageUsage, first: Int, end: Int) -> Bool {
  every figure: Figure {
    usage.of(figure) == range_list(first, end).sum(stretch => found.figure_of(stretch, figure))
  }
}

spec fn figure_in_zones(all: Singles, pid: Int, figure: Figure) -> Int {
  range_list(0, frame_count).sum(frame => all.figure_for(pid, figure, frame))
}

spec fn has_singles(all: Singles, by_region: [Usage]) -> Bool {
  every pid: Pid {
    every figure: Figure {
      charged(all.capture.regions, by_region, pid, figure) == figure_in_zones(all, pid, figure)
    }
  }
}

proof fn sum_by_regions(regions: [Region], count: Size, amount: fn(Int) -> Int) {
  require every stretch in 0..count { regions.count(region => region.has_stretch(stretch)) == 1 }
  claim regions.sum(
    region => range_list(region.first_stretch, min(region.end_stretch, count)).sum(amount)
  ) == range_list(0, count).sum(amount)

  if count > 0 {
    sum_by_regions(regions, count - 1, amount)
    one_more_stretch(regions, count - 1, amount)
  }
}

proof fn one_more_stretch(regions: [Region], last: Size, amount: fn(Int) -> Int) {
  claim regions.sum(
    region => range_list(region.first_stretch, min(region.end_stretch, last + 1)).sum(amount)
  )
    == regions.sum(
      region => range_list(region.first_stretch, min(region.end_stretch, last)).sum(amount)
    ) + regions.count(region => region.has_stretch(last)) * amount(last)

  if regions.size > 0 { one_more_stretch(regions[..regions.size - 1], last, amount) }
}

proof fn singles_are_charged(all: Singles, found: PageUsage, by_region: [Usage]) {
  spec (whole, regions) = (all.capture, all.capture.regions)

  require whole.is_well_formed(), found.is_of(all), by_region.size == regions.size
  require every index, region in regions {
    is_of_stretches(by_region[index], found, region.first_stretch, region.end_stretch)
  }

  claim has_singles(all, by_region)

  count = whole.stretches.size
  prove every pid: Pid {
    every figure: Figure {
      charged(regions, by_region, pid, figure) == figure_in_zones(all, pid, figure)
    }
  } by {
    page_usage.stretches_are_charged(all, found, pid, figure)
    sum_by_regions(regions, count, stretch => figure_if_own(whole, found, stretch, pid, figure))
    prove every index, region in regions {
      charged_to(regions, by_region, index, pid, figure)
        == range_list(region.first_stretch, min(region.end_stretch, count))
          .sum(stretch => figure_if_own(whole, found, stretch, pid, figure))
    }
  }
}

// Each byte is counted either in its zone or among the mappings, and never in both.

proof fn byte_is_left(all: Singles, rest: Capture, pid: Pid, figure: Figure, byte: Location) {
  require all.leaves(rest)
  claim counts_in(rest, pid, figure, byte)
    == (counts_in(all.capture, pid, figure, byte) and not all.is_in_zone(byte))

  singles.rest_maps(all, rest)
  if not all.is_in_zone(byte) {
    prove users_of(rest, byte) == users_of(all.capture, byte),
      rank_of(rest, pid, byte) == rank_of(all.capture, pid, byte)
  }
}

proof fn frame_is_charged(all: Singles, rest: Capture, pid: Pid, figure: Figure, frame: Frame) {
  require all.leaves(rest), not all.is_stray(frame)
  claim bytes_of_frame(frame).count(byte => counts_in(all.capture, pid, figure, byte))
    == all.charge_for(pid, figure, frame)

  (start, users, rank) =
    (pages.location_of(frame), all.users_below(pid_limit, frame), all.users_below(pid, frame))
  prove every byte in start..start + 4096 {
    maps(all.capture, pid, byte) == all.has(pid, frame)
      and users_of(all.capture, byte) == users
      and rank_of(all.capture, pid, byte) == rank
  } by {
    singles.zone_maps(all, rest, frame, byte)
  }

  if all.has(pid, frame) {
    counting.figure_of_extent(all.capture, pid, figure, start, 4096, users, rank)
  }
}

proof fn figure_adds_up(all: Singles, rest: Capture, pid: Pid, figure: Figure) {
  require all.leaves(rest)
  claim figure_of(all.capture, pid, figure)
    == figure_of(rest, pid, figure) + figure_in_zones(all, pid, figure)

  prove every frame: Frame {
    bytes_of_frame(frame).count(byte => counts_in(all.capture, pid, figure, byte))
      == bytes_of_frame(frame).count(byte => counts_in(rest, pid, figure, byte))
        + all.charge_for(pid, figure, frame)
  } by {
    prove every byte in bytes_of_frame(frame) {
      counts_in(rest, pid, figure, byte)
        == (counts_in(all.capture, pid, figure, byte) and all.is_stray(frame))
    } by {
      byte_is_left(all, rest, pid, figure, byte)
    }

    if not all.is_stray(frame) { frame_is_charged(all, rest, pid, figure, frame) }
  }

  prove every byte in figure.store.base + (1 << 40)..figure.store.base + physical_limit {
    counts_in(rest, pid, figure, byte) == counts_in(all.capture, pid, figure, byte)
  } by {
    byte_is_left(all, rest, pid, figure, byte)
  }

  counting.frames_add_up(
    figure.store,
    byte => counts_in(all.capture, pid, figure, byte),
    byte => counts_in(rest, pid, figure, byte),
    frame => all.figure_for(pid, figure, frame),
  )
}

proof fn both_ways_add_up(all: Singles, rest: Capture, of_singles: [Usage], by_region: [Usage]) {
  require all.leaves(rest), has_singles(all, of_singles)
  require rest.regions.size == all.capture.regions.size, by_region.size == rest.regions.size
  require every index, region in rest.regions { region.pid == all.capture.regions[index].pid }
  require every pid: Pid {
    every figure: Figure {
      charged(rest.regions, by_region, pid, figure)
        == charged(rest.regions, of_singles, pid, figure) + figure_of(rest, pid, figure)
    }
  }

  claim are_right(all.capture, by_region)

  only_pids_matter(all.capture.regions, rest.regions, by_region)
  prove every pid: Pid {
    every figure: Figure {
      charged(rest.regions, by_region, pid, figure) == figure_of(all.capture, pid, figure)
    }
  } by {
    prove charged(rest.regions, of_singles, pid, figure)
      == charged(all.capture.regions, of_singles, pid, figure)
    figure_adds_up(all, rest, pid, figure)
  }
}

// Last, the totals.

spec fn are_added_up(
  regions: [Region],
  by_region: [Usage],
  count: Int,
  by_process: Map<Pid, Usage>,
  total: Usage,
) -> Bool {
  0 <= count <= by_region.size and every figure: Figure {
    total.of(figure) == by_region[..count].sum(usage => usage.of(figure))
      and total.of(figure) == by_process.values().sum(usage => usage.of(figure))
      and every pid: Pid {
        (by_process.get(pid) else Usage {}).of(figure)
          == range_list(0, count).sum(index => charged_to(regions, by_region, index, pid, figure))
      }
  }
}

proof fn aliases_count_once(capture: Capture) {
  claim every pid: Pid {
    figure_of(capture, pid, :resident) == bytes_where(:ram, byte => maps(capture, pid, byte))
      and figure_of(capture, pid, :swapped) == bytes_where(:swap, byte => maps(capture, pid, byte))
  }
}

// A byte that's in use is dealt to exactly one process.
proof fn has_one_owner(capture: Capture, figure: Figure, byte: Location) {
  require figure is :proportional | :swap_share
  claim range_list(1, pid_limit).sum(pid => Int(counts_in(capture, pid, figure, byte)))
    == Int(is_in_use(capture, byte))

  users = users_of(capture, byte)
  prove every pid: Pid {
    if maps(capture, pid, byte) { users > 0 }
  } by {
    range_list_join(1, pid + 1, pid_limit)
  }

  if users > 0 {
    prove every limit in 1..=pid_limit {
      range_list(1, limit).sum(pid => Int(counts_in(capture, pid, figure, byte)))
        == Int(rank_of(capture, limit, byte) > byte % physical_limit % users)
    }
  }
}

proof fn shares_add_up(capture: Capture, figure: Figure) {
  require figure is :proportional | :swap_share
  claim range_list(1, pid_limit).sum(pid => figure_of(capture, pid, figure))
    == bytes_where(figure.store, byte => is_in_use(capture, byte))

  bytes = range_list(figure.store.base, figure.store.base + physical_limit)
  prove every byte in bytes {
    range_list(1, pid_limit).sum(pid => Int(counts_in(capture, pid, figure, byte)))
      == Int(is_in_use(capture, byte))
  } by {
    has_one_owner(capture, figure, byte)
  }

  sum_by_rows_or_columns(
    range_list(1, pid_limit),
    bytes,
    (pid, byte) => Int(counts_in(capture, pid, figure, byte)),
    pid => figure_of(capture, pid, figure),
    byte => Int(is_in_use(capture, byte)),
  )
}

proof fn totals_are_in_use(capture: Capture, by_region: [Usage], figure: Figure) {
  spec regions = capture.regions

  require figure is :proportional | :swap_share, are_right(capture, by_region)

  claim by_region.sum(usage => usage.of(figure))
    == bytes_where(figure.store, byte => is_in_use(capture, byte))

  shares_add_up(capture, figure)
  prove every index, usage in by_region {
    range_list(1, pid_limit).sum(pid => charged_to(regions, by_region, index, pid, figure))
      == usage.of(figure)
  } by {
    sum_differs_at(
      range_list(1, pid_limit),
      regions[index].pid - 1,
      pid => charged_to(regions, by_region, index, pid, figure),
      _ => 0,
    )
  }

  sum_by_rows_or_columns(
    range_list(1, pid_limit),
    range_list(0, by_region.size),
    (pid, index) => charged_to(regions, by_region, index, pid, figure),
    pid => figure_of(capture, pid, figure),
    index => (by_region.get(index) else Usage {}).of(figure),
  )
}
