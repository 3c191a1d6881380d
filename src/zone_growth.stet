// The two passes over a zone's pages, which are those of page_usage for two captures at once.
part of page_growth

import masks
import ./shares { ZoneNumber, page_share }

// From its lowest bit up, this has a slot's users in each capture, whether its latest process uses
// it in each, and that process's number.
type Tally = u32
const count_bits = 10
const seen_shift = 2 * count_bits
const process_shift = seen_shift + 2
const counts_mask: Tally = (1 << seen_shift) - 1
const stray_tally: Tally = ~counts_mask

// Processes are numbered from 1, and the highest number that fits is kept for the strays, which
// leaves 1,022. The pages of any other processes are left unpaired.
pub const max_paired_processes = (1 << (32 - process_shift)) - 2

inline fn count_in(tally: Tally, side: Side) -> u16 {
  u16((tally >> (side * count_bits)) % (1 << count_bits))
}

inline fn is_seen(tally: Tally, side: Side) -> Bool { tally & (u32(1) << (seen_shift + side)) != 0 }

// A slot's users are limited by the number of its latest process, so they fit in their bits.
spec fn is_sound(tally: Tally) -> Bool {
  opaque
  number = tally >> process_shift
  tally == stray_tally
    or (number <= max_paired_processes
      and every side in 0..2 { count_in(tally, side) <= number + Int(is_seen(tally, side)) })
}

spec fn are_sound(tallies: [Tally]) -> Bool {
  every tally in tallies { is_sound(tally) }
}

// What a process's first page in a slot adds to the tally, for one of the captures.
fn step_for(side: Side) -> Tally {
  Tally((1 << (side * count_bits)) | (1 << (seen_shift + side)))
}

const steps_by_fate: List<Tally> = Fate.all.map(
  fate => Tally([before_side, after_side].sum(side => Int(fate.sides[side]) * step_for(side)))
)

type Worker {
  found: Count,
  tallies: List<Tally> = List.filled(slot_count, 0),
  places: List<Tally> = [],
}
  claim every tally in @tallies { tally == 0 }

fn Worker.add_zone(edit self, pairing: Pairing, coverage: Coverage, zone: Zone) {
  coverage.mark(zone, max_paired_processes, edit @tallies, stray_tally)
  @places.grow_to(zone.page_count + lanes, 0)
  @found.count_users(pairing, zone, edit @tallies, edit @places)
  @found.divide(pairing, zone, @tallies, @places)
  @found.clear(edit @tallies)
}

// Gives each page its process's place among the users in each capture, from 1, or 0 if it's an
// alias.
simd fn Count.count_users(
  edit self,
  pairing: Pairing,
  zone: Zone,
  edit tallies: [Tally],
  edit places: [Tally],
) {
  require tallies.size == slot_count
  proved require are_sound(tallies)

  zone.visit(pairing.blocks, (segment, block, pages_before) => {
    invariant are_sound(tallies)

    slots = block.slots[segment.start..segment.end]
    tags = block.tags[segment.start..segment.end]
    edit own_places = places[pages_before..][..slots.size]
    latest = min(segment.process, max_paired_processes) << process_shift
    for index, slot in slots {
      tally = tallies[slot]
      if tally < latest {
        tallies[slot] = count_first(tally, latest, tags[index])
        own_places[index] = tallies[slot]
        continue
      }

      if tally == stray_tally {
        frame = zone.first_frame + slot
        @strays.push(StrayPage { block: segment.block, tag: tags[index], frame })
        own_places[index] = stray_tally
      } else {
        own_places[index] = count_again(edit tallies[slot], fate_of(tags[index]))
      }
    }
  })
}

// Counts a process's first page in a slot. `latest` is the process's number, in its place.
inline fn count_first(tally: Tally, latest: Tally, tag: Tag) -> Tally {
  proved require is_sound(tally), tally < latest
  proved require latest % (1 << process_shift) == 0, latest >> process_shift <= max_paired_processes
  claim is_sound(result) and result >> process_shift == latest >> process_shift

  // It adds one user in each capture that has the page.
  claim every side in 0..2 {
    is_there = fate_of(tag).sides[side]
    count_in(result, side) == count_in(tally, side) + Int(is_there)
      and is_seen(result, side) == is_there
  }

  prove (tally & counts_mask) | latest == latest + tally % (1 << seen_shift)
  ((tally & counts_mask) | latest) + step_of(tag)
}

inline fn step_of(tag: Tag) -> Tally {
  claim result
    == Int(fate_of(tag).sides[before_side]) * step_for(before_side)
      + Int(fate_of(tag).sides[after_side]) * step_for(after_side)

  steps_by_fate[tag / tag_numbers]
}

// Counts a page in a slot where its process already has one, in either capture, and returns its
// places. Those have no process's number, which is how they're told from a first page's.
fn count_again(edit tally: Tally, fate: Fate) -> Tally {
  proved require is_sound(tally), tally != stray_tally
  claim is_sound(tally) and tally >> process_shift == (old tally) >> process_shift

  // An alias adds no user, and has no place.
  claim every side in 0..2 {
    is_new = fate.sides[side] and not is_seen(old tally, side)
    count_in(tally, side) == count_in(old tally, side) + Int(is_new)
      and is_seen(tally, side) == (is_new or is_seen(old tally, side))
      and count_in(result, side) == if is_new { count_in(tally, side) } else { 0 }
  }

  var places: Tally = 0
  for side in 0..side_count {
    if fate.sides[side] and tally & step_for(side) & ~counts_mask == 0 {
      tally += step_for(side)
      places |= Tally(count_in(tally, side)) << (side * count_bits)
    }
  }

  places
}

// A word holds the cause of each fate. There's one for each comparison of the users.
fn cause_words(store: Store) -> [u32; 3] {
  var words = [u32(0); 3]
  for users in 0..3 {
    for fate in Fate.all {
      cause = cause_of(fate, store, Use { users: 1 }, Use { users }) else continue
      words[users] |= u32(Int(cause) << (Int(fate) * cause_bits))
    }
  }

  words
}

fn Count.divide(edit self, pairing: Pairing, zone: Zone, tallies: [Tally], places: [Tally]) {
  words = cause_words(@store)
  var finals = List<Tally>(), postings = Postings {}
  zone.visit(pairing.blocks, (segment, block, pages_before) => {
    size = Int(segment.end - segment.start)
    slots = block.slots[segment.start..][..size.round_up(lanes)]
    zones.look_up(tallies, slots, edit finals)
    counted = Counted {
      zone: zones.number_in_store(zone.first_frame),
      slots,
      tags: block.tags[segment.start..][..slots.size],
      finals: finals[..slots.size],
      places: places[pages_before..][..slots.size],
    }

    postings.accounts.grow_to(slots.size, 0)
    postings.changes.grow_to(slots.size, 0)
    counted.find_postings(words, edit postings.accounts, edit postings.changes)
    @charge_unusual(pairing, block, counted, size, edit postings)
    post(
      postings.accounts[..size],
      postings.changes,
      edit @accounts[block.first_account * Cause.all.size..],
    )
  })
}

// A segment's pages, padded to whole lanes, with the final tally of each one's slot.
data Counted { zone: ZoneNumber, slots: [u16], tags: [Tag], finals: [Tally], places: [Tally] }
  where tags.size == slots.size and finals.size == slots.size and places.size == slots.size

// For each page, an account of its block's and what to add to it.
data Postings { accounts: List<u32> = [], changes: List<i32> = [] }

// These are right for all but the unusual pages.
simd fn Counted.find_postings(self, words: [u32; 3], edit accounts: [u32], edit changes: [i32]) {
  require accounts.size >= @slots.size, changes.size >= @slots.size

  for group in 0..@slots.size / lanes {
    was = @shares(group * lanes, before_side)
    for k in 0..lanes { changes[group * lanes + k] = was[k] }
  }

  (fewer, as_many, more) = (words[0], words[1], words[2])
  for group in 0..@slots.size / lanes {
    at = group * lanes
    var account = [u32(0); lanes]
    for k in 0..lanes {
      (tally, tag) = (@finals[at + k], u32(@tags[at + k]))
      old_users: u32 = if is_seen(@places[at + k], before_side) {
        count_in(tally, before_side)
      } else {
        1
      }

      users: u32 = count_in(tally, after_side)
      word = if users < old_users { fewer } else if users == old_users { as_many } else { more }
      cause = (word >> Int(tag / tag_numbers * cause_bits)) % (1 << cause_bits)
      account[k] = tag % tag_numbers * u32(Cause.all.size) + cause
    }

    now = @shares(at, after_side)
    for k in 0..lanes { accounts[at + k] = account[k] }
    for k in 0..lanes { changes[at + k] = now[k] - changes[at + k] }
  }
}

// Returns the shares of the pages from `at` on, in one of the captures.
inline fn Counted.shares(self, at: Size, side: Side) -> [i32; lanes] {
  var share = [i32(0); lanes]
  for k in 0..lanes {
    (users, place) = (count_in(@finals[at + k], side), count_in(@places[at + k], side))
    share[k] = i32(page_share(@zone, @slots[at + k], users, place))
  }

  for k in 0..lanes {
    share[k] = if is_seen(@places[at + k], side) { share[k] } else { 0 }
  }

  share
}

// Deals with the unusual pages among the first `size`, and clears their postings.
simd fn Count.charge_unusual(
  edit self,
  pairing: Pairing,
  block: Block<Tag>,
  counted: Counted,
  size: Size,
  edit postings: Postings,
) {
  for first in 0..size by 64 {
    var unusual: u64 = 0
    for group in 0..min(size - first, 64).ceil_div(lanes) {
      unusual |= u64(counted.unusual(first + group * lanes)) << (group * lanes)
    }

    while unusual != 0 and first + masks.first_set_bit(unusual) < size {
      index = first + masks.first_set_bit(unusual)
      unusual = masks.clear_first_set_bit(unusual)
      (place, tag) = (counted.places[index], counted.tags[index])
      if place <= counts_mask {
        @charge(
          pairing,
          block,
          tag,
          counted.repeated_use(index, before_side),
          counted.repeated_use(index, after_side),
        )
      } else if place != stray_tally {
        side = if is_seen(place, after_side) { after_side } else { before_side }
        users = count_in(counted.finals[index], side)
        @add_move_end(pairing, block, tag, Use { users, share: postings.changes[index].abs() })
      }

      (postings.accounts[index], postings.changes[index]) = (0, 0)
    }
  }
}

// Has a bit for each move, each stray, and each page that isn't its process's first in its slot.
inline fn Counted.unusual(self, at: Size) -> u16 {
  (tags, places) = (@tags[at..at + lanes], @places[at..at + lanes])
  masks.bitmask_x16(k => tags[k] >= first_move_tag)
    | masks.bitmask_x16(k => (places[k] == stray_tally) | (places[k] <= counts_mask))
}

// For a page whose places came from `count_again`.
inline fn Counted.repeated_use(self, index: Size, side: Side) -> Use {
  (users, place) = (count_in(@finals[index], side), count_in(@places[index], side))
  if place == 0 { return Use { users, is_alias: true } }
  Use { users, share: page_share(@zone, @slots[index], users, place) }
}

fn post(numbers: [u32], changes: [i32], edit accounts: [Account]) {
  require changes.size >= numbers.size

  for index, number in numbers { accounts[number] += changes[index] }
}

// Also counts the slots that had users.
simd fn Count.clear(edit self, edit tallies: [Tally]) {
  require tallies.size == slot_count
  claim every tally in tallies { tally == 0 }

  var before: u32 = 0, after: u32 = 0
  for edit tally in tallies {
    before += u32(Int(count_in(tally, before_side) != 0))
    after += u32(Int(count_in(tally, after_side) != 0))
    tally = 0
  }

  @frames_in_use[before_side] += before
  @frames_in_use[after_side] += after
}
