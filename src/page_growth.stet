// Counts the users of the single pages in both captures at once, and puts each change in a share
// down to an interval and a cause.
part zone_growth

import ./capture { Stray }
import ./causes { Cause, cause_bits }
import ./counting_sort { sort_by_small_key }
import ./coverage { Coverage }
import ./pages { Frame, store_of_frame }
import ./pairing { Fate, Paired, Pairing, Tag, fate_of, first_move_tag, tag_numbers }
import ./sides { Side, after_side, before_side, side_count }
import ./sweeps
import ./units { Amount, Store, min_page_size }
import ./walk { Piece }
import ./zones { Block, Zone, lanes, slot_count }

// One page in one capture.
data Use { users: Int = 0, share: Int = 0, is_alias: Bool = false }

// Returns none for a move, whose cause depends on both of its ends.
inline fn cause_of(fate: Fate, store: Store, was: Use, now: Use) -> Cause? {
  match fate {
    :kept => causes.of_kept_page(was.users, now.users, was.is_alias != now.is_alias)
    :unmapped => Cause.unmapped
    :mapped => causes.of_new_page(now.users)
    :left_store => causes.of_swap(if store is :ram { :swap } else { :ram })
    :entered_store => causes.of_swap(store)
    :moved_from | :moved_to => none
  }
}

// The change in an interval's share of one store, for one cause. Its pages are far below 2 GB.
type Account = i32

inline fn account_of(interval: Size, cause: Cause) -> Int { interval * Cause.all.size + Int(cause) }

// One of the two frames of a move. They're seldom in the same zone, so they're brought together
// afterward. Move n has ends 2n and 2n + 1.
data MoveEnd { share: u16 = 0, is_shared: Bool = false, store: Store = :ram }

// A page in a block, whose users have to come from a Walk.
data StrayPage { block: u32, tag: Tag, frame: Frame }

// What was counted in some of the zones of one store.
type Count {
  store: Store,
  accounts: List<Account>,  // one for each interval and cause
  move_ends: List<(Size, MoveEnd)> = [],
  frames_in_use: [Int; 2] = [0, 0],
  strays: List<StrayPage> = [],
}

fn Count.new(store: Store, pairing: Pairing) -> Count {
  Count { store, accounts: List.filled(pairing.intervals.size * Cause.all.size, 0) }
}

// Charges a page to its interval, or else leaves that until the other end of its move is known.
inline fn Count.charge(
  edit self,
  pairing: Pairing,
  block: Block<Tag>,
  tag: Tag,
  was: Use,
  now: Use,
) {
  fate = fate_of(tag)
  if cause_of(fate, @store, was, now) is some(cause) {
    interval = block.first_account + tag % tag_numbers
    @accounts[account_of(interval, cause)] += i32(now.share - was.share)
  } else {
    @add_move_end(pairing, block, tag, if fate is :moved_from { was } else { now })
  }
}

inline fn Count.add_move_end(edit self, pairing: Pairing, block: Block<Tag>, tag: Tag, use: Use) {
  move = pairing.first_moves[block.first_account] + tag % tag_numbers
  end = MoveEnd { share: u16(use.share), is_shared: use.users > 1, store: @store }
  @move_ends.push((2 * move + Int(fate_of(tag) is :moved_to), end))
}

// The changes are incomplete until it's settled.
pub type PageGrowth {
  by_store: List<Count>,  // a store with no pages has no accounts
  move_ends: List<MoveEnd>,
  strays: List<StrayPage>,           // in the order of a Walk
  pub readonly in_use: [Amount; 2],  // in each capture, without the strays
}

pub fn count(paired: Paired) -> PageGrowth {
  pairing = paired.pairing
  coverage = if pairing.blocks.is_empty() { Coverage.of([]) } else { coverage_of(paired) }
  workers = sweeps.in_any_order(
    pairing.blocks,
    store => Worker { found: Count(store, pairing) },
    (edit worker, zone) => worker.add_zone(pairing, coverage, zone),
  )

  var by_store = Store.all.map(store => Count { store, accounts: [] })
  var move_ends = List.filled(2 * pairing.move_count(), MoveEnd {})
  var strays = List<StrayPage>(), in_use = [Amount {}; 2]
  for worker in take workers {
    part = take worker.found
    for (number, end) in part.move_ends { move_ends[number] = end }
    for side in 0..side_count {
      in_use[side].add(part.store, part.frames_in_use[side] * min_page_size)
    }

    strays.extend(part.strays)
    add_accounts(edit by_store[Int(part.store)].accounts, take part.accounts)
  }

  sort_by_small_key(edit strays, pairing.intervals.size, stray => stray.interval(pairing))
  sort_by_small_key(edit strays, pairing.blocks.size, stray => stray.block)
  PageGrowth { by_store, move_ends, strays, in_use }
}

fn coverage_of(paired: Paired) -> Coverage {
  unpaired = paired.pairing.unpaired.flat_map(strays => strays.map(stray => stray.mapping()))
  Coverage.of([paired.before.mappings[..], paired.after.mappings[..], unpaired[..]])
}

simd fn add_accounts(edit totals: List<Account>, take parts: List<Account>) {
  if totals.is_empty() {
    totals = parts
  } else {
    for index, part in parts[..totals.size] { totals[index] += part }
  }
}

fn StrayPage.interval(self, pairing: Pairing) -> Size {
  first = pairing.blocks[@block].first_account
  number = @tag % tag_numbers
  if fate_of(@tag) is not :moved_from | :moved_to { return first + number }
  pairing.first_moves.partition_point(move => move <= pairing.first_moves[first] + number) - 1
}

// Returns the pages that have to be mappings in one of the captures, in order of stretch.
pub fn PageGrowth.strays_in(self, pairing: Pairing, side: Side) -> List<Stray> {
  var found = copy pairing.unpaired[side]
  for stray in @strays {
    if not fate_of(stray.tag).sides[side] { continue }
    interval = pairing.intervals[stray.interval(pairing)]
    stretch = interval.stretch(side)
    found.push(Stray { stretch, virtual: interval.start, frame: stray.frame, is_stand_in: true })
  }

  last = found.max_by(stray => stray.stretch)?.stretch else 0
  sort_by_small_key(edit found, pages.offset_count, stray => pages.offset_of(stray.virtual))
  sort_by_small_key(edit found, last + 1, stray => stray.stretch)
  found
}

// Charges the strays, given their stand-ins' pieces in each capture, and then the moves.
pub fn PageGrowth.settle(edit self, pairing: Pairing, earlier: [Piece], later: [Piece]) {
  var next = [0, 0]
  for stray in @strays {
    var uses = [Use {}; 2]
    for side, pieces in [earlier, later] {
      if not fate_of(stray.tag).sides[side] { continue }
      piece = pieces[next[side]]
      uses[side] = Use { users: piece.users, share: piece.share(), is_alias: piece.is_alias }
      next[side] += 1
    }

    edit total = @by_store[Int(store_of_frame(stray.frame))]
    total.charge(
      pairing,
      pairing.blocks[stray.block],
      stray.tag,
      uses[before_side],
      uses[after_side],
    )
    if total.move_ends.pop() is some((number, end)) { @move_ends[number] = end }
  }

  for interval in 0..pairing.intervals.size {
    for move in pairing.first_moves[interval]..pairing.first_moves[interval + 1] {
      (was, now) = (@move_ends[2 * move], @move_ends[2 * move + 1])
      cause = causes.of_move(was.is_shared, now.is_shared)
      change = i32(now.share) - i32(was.share)
      @by_store[Int(now.store)].accounts[account_of(interval, cause)] += change
    }
  }
}

pub fn PageGrowth.visit_changes(self, interval: Size, visit: fn(Cause, Store, Int)) {
  for total in @by_store {
    if total.accounts.is_empty() { continue }
    for cause, bytes in total.accounts.chunk(interval, Cause.all.size) {
      if bytes != 0 { visit(Cause.all[cause], total.store, bytes) }
    }
  }
}
