// Counts the users of the single pages in both captures at once, and puts each change in a share
// down to an interval and a cause. It takes the same two passes over a zone as page_usage does.
import hint
import ./capture { Amount, Store, Stray, min_page_bits, min_page_size }
import ./causes { Cause }
import ./pages { Frame, address_of_frame, store_of_frame }
import ./pairing { Fate, Paired, Pairing, Tag, fate_of, tag_numbers }
import ./shares
import ./walk { Piece }
import ./zones { Block, Coverage, Zone, slot_count }

// From its lowest bit up, this has a slot's users in each capture, whether its latest process uses
// it in each, and that process's number.
type Tally = u32
const count_bits = 10
const seen_shift = 2 * count_bits
const process_shift = seen_shift + 2
const counts_mask: Tally = (1 << seen_shift) - 1
const stray_tally: Tally = ~counts_mask
const max_processes = (1 << count_bits) - 2

inline fn count_in(tally: Tally, side: Size) -> u16 {
  u16((tally >> (side * count_bits)) % (1 << count_bits))
}

// What a process's first page in a slot adds to the tally, for one of the captures.
fn step_for(side: Size) -> Tally {
  Tally((1 << (side * count_bits)) | (1 << (seen_shift + side)))
}

const steps_by_fate: List<Tally> =
  Fate.all.map(fate => Tally([0, 1].sum(side => Int(fate.sides[side]) * step_for(side))))

// One page in one capture.
data Use { users: Int = 0, share: Int = 0, is_alias: Bool = false }

// The change in an interval's share of one store, by cause. An interval is far smaller than 2 GB.
type Account = [i32; 13]

// One of the two frames of a move. They're seldom in the same zone, so they're brought together
// afterward. Move n has ends 2n and 2n + 1.
data MoveEnd { share: u16 = 0, is_shared: Bool = false, store: Store = :ram }

// A page in a block, whose users have to come from a Walk.
data StrayPage { block: u32, tag: Tag, frame: Frame }

// What was counted in some of the zones of one store.
type Count {
  store: Store,
  accounts: List<Account>,  // one for each interval
  move_ends: List<(Size, MoveEnd)> = [],
  frames_in_use: [Int; 2] = [0, 0],
  strays: List<StrayPage> = [],
}

fn Count.new(store: Store, pairing: Pairing) -> Count {
  Count { store, accounts: List.filled(pairing.intervals.size, [0; 13]) }
}

// Charges a page to its interval, or else leaves that until the other end of its move is known.
inline fn Count.charge(
  edit self,
  pairing: Pairing,
  block: Block<Tag>,
  tag: Tag,
  was: Use,
  now: Use,
) {
  number = tag % tag_numbers
  fate = fate_of(tag)
  cause: Cause = match fate {
    :kept => causes.of_kept_page(was.users, now.users, was.is_alias != now.is_alias)
    :unmapped => :unmapped
    :mapped => causes.of_new_page(now.users)
    :left_store => causes.of_swap(if @store is :ram { :swap } else { :ram })
    :entered_store => causes.of_swap(@store)
    :moved_from | :moved_to => {
      (side, use) = if fate is :moved_from { (0, was) } else { (1, now) }
      end = MoveEnd { share: u16(use.share), is_shared: use.users > 1, store: @store }
      @move_ends.push((2 * (pairing.first_moves[block.first_account] + number) + side, end))
      return
    }
  }

  change = Int(fate.sides[1]) * now.share - Int(fate.sides[0]) * was.share
  @accounts[block.first_account + number][Int(cause)] += i32(change)
}

// The changes are incomplete until it's settled.
pub type PageGrowth {
  by_store: List<Count>,
  move_ends: List<MoveEnd>,
  strays: List<StrayPage>,           // in the order of a Walk
  pub readonly in_use: [Amount; 2],  // in each capture, without the strays
}

pub fn count(paired: Paired) -> PageGrowth {
  pairing = paired.pairing
  coverage = if pairing.blocks.is_empty() { Coverage.of([]) } else { coverage_of(paired) }
  workers = zones.sweep(
    pairing.blocks,
    store => Worker { found: Count(store, pairing) },
    (edit worker, zone) => worker.add_zone(pairing, coverage, zone),
  )

  var by_store = Store.all.map(store => Count(store, pairing))
  for edit total in by_store {
    store = total.store
    total.accounts.parallel_chunks(1024, (first, edit accounts) => {
      for worker in workers {
        part = worker.found
        if part.store == store { add_accounts(edit accounts, part.accounts[first..]) }
      }
    })
  }

  var move_ends = List.filled(2 * pairing.move_count(), MoveEnd {})
  var strays = List<StrayPage>(), in_use = [Amount {}; 2]
  for worker in workers {
    part = worker.found
    for (number, end) in part.move_ends { move_ends[number] = end }
    for side in 0..2 {
      in_use[side].add(part.store, part.frames_in_use[side] * min_page_size)
    }

    strays.extend(part.strays)
  }

  strays.sort_by_int(
    stray => Int(stray.block) * tag_numbers
      + stray.interval(pairing)
      - pairing.blocks[stray.block].first_account
  )
  PageGrowth { by_store, move_ends, strays, in_use }
}

fn coverage_of(paired: Paired) -> Coverage {
  facing = paired.pairing.facing_mappings.flat_map(strays => strays.map(stray => stray.mapping()))
  Coverage.of([paired.before.mappings[..], paired.after.mappings[..], facing[..]])
}

simd fn add_accounts(edit totals: [Account], parts: [Account]) {
  for index, edit total in totals {
    for cause in 0..total.size { total[cause] += parts[index][cause] }
  }
}

fn StrayPage.interval(self, pairing: Pairing) -> Size {
  first = pairing.blocks[@block].first_account
  number = @tag % tag_numbers
  if fate_of(@tag) is not :moved_from | :moved_to { return first + number }
  pairing.first_moves.partition_point(move => move <= pairing.first_moves[first] + number) - 1
}

// Returns the pages that have to be mappings in one of the captures, in order of stretch.
pub fn PageGrowth.strays_in(self, pairing: Pairing, side: Size) -> List<Stray> {
  var found = copy pairing.facing_mappings[side]
  for stray in @strays {
    if not fate_of(stray.tag).sides[side] { continue }
    interval = pairing.intervals[stray.interval(pairing)]
    stretch = interval.stretch(side)
    found.push(Stray { stretch, virtual: interval.start, frame: stray.frame, is_stand_in: true })
  }

  found.sort_by_int(stray => stray.virtual)
  found.sort_by_int(stray => stray.stretch)
  found
}

// Charges the strays, given their stand-ins' pieces in each capture, and then the moves.
pub fn PageGrowth.settle(edit self, pairing: Pairing, earlier: [Piece], later: [Piece]) {
  var next = [0, 0]
  for stray in @strays {
    var uses = [Use {}; 2]
    for side, pieces in [earlier, later] {
      if not fate_of(stray.tag).sides[side] { continue }
      piece = pieces[next[side]]
      uses[side] = Use { users: piece.users, share: piece.share(), is_alias: piece.is_alias }
      next[side] += 1
    }

    edit total = @by_store[Int(store_of_frame(stray.frame))]
    total.charge(pairing, pairing.blocks[stray.block], stray.tag, uses[0], uses[1])
    if total.move_ends.pop() is some((number, end)) { @move_ends[number] = end }
  }

  for interval in 0..pairing.intervals.size {
    for move in pairing.first_moves[interval]..pairing.first_moves[interval + 1] {
      (was, now) = (@move_ends[2 * move], @move_ends[2 * move + 1])
      cause = causes.of_move(was.is_shared, now.is_shared)
      @by_store[Int(now.store)].accounts[interval][Int(cause)] += i32(now.share) - i32(was.share)
    }
  }
}

pub fn PageGrowth.visit_changes(self, interval: Size, visit: fn(Cause, Store, Int)) {
  for total in @by_store {
    for cause, bytes in total.accounts[interval] {
      if bytes != 0 { visit(Cause.all[cause], total.store, bytes) }
    }
  }
}

type Worker {
  found: Count,
  tallies: List<Tally> = List.filled(slot_count, 0),
  places: List<Tally> = [],
}

fn Worker.add_zone(edit self, pairing: Pairing, coverage: Coverage, zone: Zone) {
  coverage.mark(zone, max_processes, edit @tallies, stray_tally)
  @places.grow_to(zone.page_count, 0)
  @found.count_users(pairing, zone, edit @tallies, edit @places)
  @found.divide(pairing, zone, @tallies, @places)
  @found.clear(edit @tallies)
}

// Gives each page its process's place among the users in each capture, from 1, or 0 if it's an
// alias.
simd fn Count.count_users(
  edit self,
  pairing: Pairing,
  zone: Zone,
  edit tallies: [Tally],
  edit places: [Tally],
) {
  require tallies.size == slot_count

  zone.visit(pairing.blocks, (segment, block, pages_before) => {
    slots = block.slots[segment.start..segment.end]
    tags = block.tags[segment.start..segment.end]
    edit own_places = places[pages_before..][..slots.size]
    latest = segment.process <<% process_shift
    for index, slot in slots {
      tally = tallies[slot]
      if tally < latest {
        tallies[slot] = ((tally & counts_mask) | latest) + steps_by_fate[tags[index] / tag_numbers]
        own_places[index] = tallies[slot]
        continue
      }

      hint.cold_path()
      if tally == stray_tally {
        frame = zone.first_frame + slot
        @strays.push(StrayPage { block: segment.block, tag: tags[index], frame })
        own_places[index] = stray_tally
      } else {
        own_places[index] = count_again(edit tallies[slot], fate_of(tags[index]))
      }
    }
  })
}

// Counts a page in a slot where its process already has one, in either capture, and returns its
// places. Those have no process's number, which is how they're told from a first page's.
fn count_again(edit tally: Tally, fate: Fate) -> Tally {
  var places: Tally = 0
  for side in 0..2 {
    if fate.sides[side] and tally & step_for(side) & ~counts_mask == 0 {
      tally += step_for(side)
      places |= Tally(count_in(tally, side)) << (side * count_bits)
    }
  }

  places
}

// The causes for a kept page that's no alias, if it has fewer users, as many, or more.
const kept_causes = [
  u8(Int(causes.of_kept_page(2, 1, false))),
  u8(Int(causes.of_kept_page(2, 2, false))),
  u8(Int(causes.of_kept_page(2, 3, false))),
]

simd fn Count.divide(edit self, pairing: Pairing, zone: Zone, tallies: [Tally], places: [Tally]) {
  require tallies.size == slot_count

  dividers = shares.page_dividers(u16(min(zone.process_count, max_processes)))
  base = u64(address_of_frame(zone.first_frame))
  zone.visit(pairing.blocks, (segment, block, pages_before) => {
    slots = block.slots[segment.start..segment.end]
    tags = block.tags[segment.start..segment.end]
    own_places = places[pages_before..][..slots.size]
    for index, slot in slots {
      (tally, place, tag) = (tallies[slot], own_places[index], tags[index])
      address = base | (u64(slot) << min_page_bits)
      (old_users, users) = (count_in(tally, 0), count_in(tally, 1))
      old_share = Int(dividers[old_users].share(address, count_in(place, 0)))
      share = Int(dividers[users].share(address, count_in(place, 1)))
      if tag < tag_numbers and place > counts_mask {
        cause = kept_causes[Int(users >= old_users) + Int(users > old_users)]
        @accounts[block.first_account + tag][cause] += i32(share - old_share)
      } else if place != stray_tally {
        was = use_of(old_users, old_share, count_in(place, 0))
        @charge(pairing, block, tag, was, use_of(users, share, count_in(place, 1)))
      }
    }
  })
}

inline fn use_of(users: Int, share: Int, place: u16) -> Use {
  Use { users, share: if place == 0 { 0 } else { share }, is_alias: place == 0 }
}

// Also counts the slots that had users.
simd fn Count.clear(edit self, edit tallies: [Tally]) {
  require tallies.size == slot_count

  var before: u32 = 0, after: u32 = 0
  for edit tally in tallies {
    before += u32(Int(count_in(tally, 0) != 0))
    after += u32(Int(count_in(tally, 1) != 0))
    tally = 0
  }

  @frames_in_use[0] += before
  @frames_in_use[1] += after
}
