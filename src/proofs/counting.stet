// Lemmas about counting bytes.
import ../capture { Capture }
import ../ownership { Figure, bytes_where, counts_in, maps, rank_of, users_of }
import ../pages { Frame, frame_count, location_of, store_of_frame, swap_flag }
import ../shares { Users, exact_share }
import ../units { Location, Pid, Store, address_of, min_page_size, physical_limit, store_of }

// How many of a store's bytes below `limit` pass a test.
pub spec fn bytes_below(store: Store, limit: Int, passes: fn(Int) -> Bool) -> Int {
  range_list(store.base, min(limit, store.base + physical_limit)).count(passes)
}

// `from..to` is in one store, unless none of it passes.
pub proof fn count_goes_on(store: Store, from: Location, to: Location, passes: fn(Int) -> Bool) {
  spec more = range_list(from, to).count(passes)

  require from <= to, more == 0 or not from < physical_limit < to

  claim bytes_below(store, to, passes)
    == bytes_below(store, from, passes) + if store == store_of(from) { more } else { 0 }

  if from < physical_limit < to {
    range_list_join(from, physical_limit, to)
    range_list_join(0, from, physical_limit)
  } else if store == store_of(from) {
    range_list_join(store.base, from, to)
  }
}

// If two tests differ only in `start..end`, their counts differ only by what's counted there.
pub proof fn counts_differ_in(
  store: Store,
  start: Int,
  end: Int,
  was: fn(Int) -> Bool,
  now: fn(Int) -> Bool,
) {
  require store.base <= start <= end <= store.base + physical_limit
  require every byte: Location { start <= byte < end or was(byte) == now(byte) }
  claim bytes_where(store, now) - range_list(start, end).count(now)
    == bytes_where(store, was) - range_list(start, end).count(was)

  limit = store.base + physical_limit
  count_same(range_list(store.base, start), was, now)
  count_same(range_list(end, limit), was, now)
}

// Counts the bytes of `from..to`, if just those in `start..end` pass.
pub proof fn count_of_extent(from: Int, to: Int, start: Int, end: Int, passes: fn(Int) -> Bool) {
  require every byte in from..to { passes(byte) == (start <= byte < end) }
  decreases to - from
  claim range_list(from, to).count(passes) == max(min(end, to) - max(start, from), 0)

  if from < to { count_of_extent(from, to - 1, start, end, passes) }
}

// What some bytes that all have the same users add to a figure of one of them.
pub spec fn part_of_figure(
  figure: Figure,
  address: Int,
  size: Int,
  users: Users,
  rank: Int,
) -> Int {
  match figure {
    :resident | :swapped => size
    :private => if users == 1 { size } else { 0 }
    :proportional | :swap_share => exact_share(address, size, users, rank)
  }
}

pub proof fn figure_of_extent(
  capture: Capture,
  pid: Pid,
  figure: Figure,
  start: Location,
  size: Size,
  users: Users,
  rank: Int,
) {
  require 0 <= rank < users, start + size <= store_of(start).base + physical_limit
  require every byte in start..start + size {
    maps(capture, pid, byte)
      and users_of(capture, byte) == users
      and rank_of(capture, pid, byte) == rank
  }

  claim range_list(start, start + size).count(byte => counts_in(capture, pid, figure, byte))
    == part_of_figure(figure, address_of(start), size, users, rank)

  if size > 0 {
    figure_of_extent(capture, pid, figure, start, size - 1, users, rank)
    shares.one_more_byte(address_of(start), size - 1, users, rank)
  }
}

pub spec fn bytes_of_frame(frame: Frame) -> [Int] {
  range_list(location_of(frame), location_of(frame) + min_page_size)
}

// If two tests differ only on frames, and by a known number of bytes on each, their counts differ
// by the sum of those.
pub proof fn frames_add_up(
  store: Store,
  whole: fn(Int) -> Bool,
  rest: fn(Int) -> Bool,
  more: fn(Int) -> Int,
) {
  require every frame: Frame {
    more(frame)
      == if store_of_frame(frame) == store {
        bytes_of_frame(frame).count(whole) - bytes_of_frame(frame).count(rest)
      } else {
        0
      }
  }

  spec above = range_list(store.base + swap_flag * min_page_size, store.base + physical_limit)

  require every byte in above { whole(byte) == rest(byte) }

  claim bytes_where(store, whole) == bytes_where(store, rest) + range_list(0, frame_count).sum(more)

  first = Int(store) * swap_flag
  prove every count in 0..=swap_flag {
    bytes = range_list(store.base, store.base + count * min_page_size)
    bytes.count(whole) == bytes.count(rest) + range_list(first, first + count).sum(more)
  } by {
    if count > 0 {
      start = store.base + (count - 1) * min_page_size
      prove location_of(Frame(first + count - 1)) == start
        and store_of_frame(Frame(first + count - 1)) == store
      range_list_join(store.base, start, start + min_page_size)
    }
  }

  range_list_join(store.base, store.base + swap_flag * min_page_size, store.base + physical_limit)
  range_list_join(0, swap_flag, frame_count)
  sum_bounds(range_list(swap_flag - first, frame_count - first), more, 0, 0)
}
