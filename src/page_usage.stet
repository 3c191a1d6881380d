// Counts the users of the single pages, and charges each stretch for its own.
//
// This takes two passes over each zone's pages. The first counts each slot's users, and the second
// divides the pages. Both go in order of pid, as a Walk does over the mappings.
part proofs/page_users, proofs/page_charges

import ./accounts {
  Account, Charge, are_sound, charge_of_page, figure_in, halves_for, join_halves, total_in,
}
import ./capture { Capture, Stray, Stretch, are_sorted, stretch_of }
import ./coverage { Coverage }
import ./ownership { Figure, pid_limit }
import ./pages { Frame, frame_count }
import ./shares { ZoneNumber, page_share }
import ./sweeps { Swept }
import ./units { Amount, Pid, Store, min_page_size }
import ./zones { Band, Block, Zone, lanes, slot_count }

// A slot's users are in the low half, and the number of the latest of them is in the high half.
type Tally = u32
const stray_tally: Tally = 0xffff_0000

// Processes are numbered from 1, and the highest number that fits is kept for the strays.
pub const max_tallied_processes = 0xfffe

inline fn users_in(tally: Tally) -> u16 { u16(tally % 0x1_0000) }

// Each band has an account for every stretch, so there are fewer bands than usual, and fewest if
// the stretches are short.
fn affordable_band_count(capture: Capture) -> Size {
  page_count = capture.blocks.sum(block => block.page_count())
  (page_count / (2 * capture.stretches.size)).clamp(4, 16)
}

// What was counted in some of the zones of one store.
type Count {
  accounts: List<Account>,  // one for each stretch
  aliases: List<u16>,       // likewise
  frames_in_use: Int = 0,
}

fn Count.new(stretch_count: Size) -> Count {
  claim result.accounts.size == stretch_count and every account in result.accounts { account == 0 }

  Count { accounts: List.filled(stretch_count, 0), aliases: List.filled(stretch_count, 0) }
}

fn Count.add(edit self, other: Count) {
  require other.accounts.size == @accounts.size
  claim is_sum(self, old self, other)

  for stretch, account in other.accounts { accounts.add(edit @accounts[stretch], account) }
  for stretch, aliases in other.aliases { @aliases[stretch] += aliases }
  @frames_in_use += other.frames_in_use
}

// The figures leave out the strays.
pub type PageUsage {
  by_store: List<Count>,
  pub readonly strays: List<Stray>,  // in order of stretch
}

pub fn PageUsage.in_use(self) -> Amount {
  var in_use = Amount {}
  for store in Store.all {
    in_use.add(store, @by_store[Int(store)].frames_in_use * min_page_size)
  }

  in_use
}

pub fn PageUsage.charge(self, stretch: Size, store: Store) -> Charge {
  claim every figure: Figure {
    figure.store != store or result.of(figure) == @figure_of(stretch, figure)
  }

  total = @by_store[Int(store)]
  Charge {
    ..accounts.unpack(total.accounts[stretch]),
    aliased: Int(total.aliases[stretch]) * min_page_size,
  }
}

// Whether each process's stretches are charged just what its single pages come to.
pub spec fn PageUsage.is_of(self, singles: Singles) -> Bool {
  singles.are_strays(@strays, 0, frame_count) and are_charged(singles, @by_store, frame_count)
}

pub fn count(capture: Capture, coverage: Coverage) -> PageUsage {
  spec singles = Singles { capture, coverage, process_limit: max_tallied_processes }
  proved require capture.is_well_formed()
  claim result.is_of(singles) and are_sorted(result.strays)

  var by_store = Store.all.map(_ => Count(capture.stretches.size))
  proof counts_start_empty(singles, by_store)
  if capture.blocks.is_empty() { return PageUsage { by_store, strays: [] } }

  swept = sweeps.by_band(
    capture,
    affordable_band_count(capture),
    band => count_band(capture, coverage, band),
  )
  for index, band in swept.bands {
    invariant are_charged(singles, by_store, zones.end_of(swept.bands, index) * slot_count)

    spec before = by_store
    by_store[Int(band.store())].add(swept.parts[index])
    proof band_is_added(singles, band, swept.parts[index], before, by_store)
  }

  proof strays_are_gathered(singles, swept)
  PageUsage { by_store, strays: swept.strays }
}

fn count_band(capture: Capture, coverage: Coverage, band: Band) -> (Count, List<Stray>) {
  spec singles = Singles { capture, coverage, process_limit: max_tallied_processes }
  spec first = band.first * slot_count
  proved require capture.is_well_formed()
  claim is_charged(singles, result.0.accounts, first, band.end * slot_count)
  claim singles.are_strays(result.1, first, band.end * slot_count)

  var found = Count(capture.stretches.size), strays = List<Stray>()
  var tallies = List.filled(slot_count, Tally(0)), places = List<u16>()
  for index, zone in band.zones(capture.blocks) {
    invariant is_charged(singles, found.accounts, first, first + index * slot_count)
    invariant singles.are_strays(strays, first, first + index * slot_count)
    invariant every tally in tallies { tally == 0 }

    if zone.segments.is_empty() {
      proof empty_zone_adds_nothing(singles, zone, first, found.accounts, strays)
      continue
    }

    pass: ProofOnly<Pass> = proof_only(Pass { singles, zone })
    coverage.mark(zone, max_tallied_processes, edit tallies, stray_tally)
    places.grow_to(zone.page_count + lanes, 0)
    proof pass_starts(pass, tallies)
    strays.append(count_users(capture, zone, edit tallies, edit places, edit found.aliases, pass))

    spec before = found.accounts
    divide(capture, zone, tallies, places, edit found.accounts, pass)
    proof zone_is_added(pass, first, before, found.accounts)
    found.frames_in_use += clear(edit tallies)
  }

  (found, strays)
}

// Gives each page its process's place among the users, from 1, or 0 if it's an alias or a stray.
// Returns the strays.
simd fn count_users(
  capture: Capture,
  zone: Zone,
  edit tallies: [Tally],
  edit places: [u16],
  edit aliases: [u16],
  pass: ProofOnly<Pass>,
) -> List<Stray> {
  require tallies.size == slot_count
  proved require pass.is_over(capture, zone), pass.are_tallied(tallies, 0, 0)
  claim pass.has_users(tallies) and pass.has_places(places, zone.segments.size)
  claim pass.singles.are_strays(result, zone.first_frame, zone.first_frame + slot_count)

  var strays = List<Stray>(), pages_before: Size = 0
  for index, segment in zone.segments {
    // All three are right for the segments before this one.
    invariant pass.are_tallied(tallies, index, 0),
      pass.has_places(places, index),
      pass.has_strays(strays, index, 0)
    invariant pages_before == pass.pages_before(index)

    zone.prefetch_after(index, capture.blocks)
    end = pages_before + (segment.end - segment.start)
    spec before = places
    count_segment(
      capture,
      zone,
      index,
      edit tallies,
      edit places[pages_before..end],
      edit aliases,
      edit strays,
      pass,
    )
    proof places_are_kept(pass, index, before, places)
    proof segment_ends(pass, index, tallies, strays)
    pages_before = end
  }

  proof pass_ends(pass, tallies, strays)
  strays
}

inline fn count_segment(
  capture: Capture,
  zone: Zone,
  index: Size,
  edit tallies: [Tally],
  edit places: [u16],
  edit aliases: [u16],
  edit strays: List<Stray>,
  pass: ProofOnly<Pass>,
) {
  spec size = pass.slots(index).size
  proved require pass.is_over(capture, zone)
  proved require pass.are_tallied(tallies, index, 0), pass.has_strays(strays, index, 0)
  claim pass.are_tallied(tallies, index, size), pass.has_strays(strays, index, size)
  claim pass.is_whole(index), every at in 0..size { places.get(at) == pass.place_of(index, at) }

  segment = zone.segments[index]
  block = capture.blocks[segment.block]
  slots = segment.slots_in(block)
  latest = min(segment.process, max_tallied_processes) << 16
  for at, slot in slots {
    invariant pass.are_tallied(tallies, index, at), pass.has_strays(strays, index, at)

    proof page_is_tallied(pass, tallies, index, at)
    proof page_is_seen(pass, index, at)
    tally = tallies[slot]
    if tally < latest {
      tallies[slot] = with_user(tally, latest)
      places[at] = users_in(tallies[slot])
      continue
    }

    places[at] = 0
    stretch = stretch_of(block, segment.start + at)
    if tally == stray_tally {
      strays.push(capture.stray(stretch, zone.first_frame + slot))
    } else {
      aliases[stretch] += 1
    }
  }
}

inline fn with_user(tally: Tally, latest: Tally) -> Tally { latest | (u32(users_in(tally)) + 1) }

fn divide(
  capture: Capture,
  zone: Zone,
  tallies: [Tally],
  places: [u16],
  edit totals: [Account],
  pass: ProofOnly<Pass>,
) {
  proved require pass.is_over(capture, zone), are_sound(totals)
  proved require pass.has_users(tallies), pass.has_places(places, zone.segments.size)
  claim pass.has_charged(old totals, totals, zone.segments.size)

  zone_number = zones.number_in_store(zone.first_frame)
  var finals = List<Tally>(), charges = List<Account>(), pages_before: Size = 0
  proof nothing_is_seen(pass)
  for index, segment in zone.segments {
    // Each process has been charged for its pages in the segments before this one.
    invariant pass.has_charged(old totals, totals, index), pages_before == pass.pages_before(index)

    zone.prefetch_after(index, capture.blocks)
    block = capture.blocks[segment.block]
    size = segment.slots_in(block).size
    slots = block.slots[segment.start..][..size.round_up(lanes)]
    zones.look_up(tallies, slots, edit finals)
    charges.grow_to(slots.size, 0)
    find_charges(zone_number, slots, finals, places[pages_before..], edit charges)
    proof segment_is_divided(pass, index, tallies, places, charges[..size])

    spec before = totals
    (first, end) = (block.first_account, block.first_account + block.account_count)
    accounts.post(
      charges[..size],
      block.tags.slice(segment.start, segment.end),
      edit totals[first..end],
    )
    proof segment_is_posted(pass, index, charges[..size], old totals, before, totals)
    pages_before += size
  }
}

// The slots are padded to whole lanes.
simd fn find_charges(
  zone: ZoneNumber,
  slots: [u16],
  finals: [Tally],
  places: [u16],
  edit charges: [Account],
) {
  require finals.size >= slots.size, places.size >= slots.size, charges.size >= slots.size
  claim every at in 0..slots.size / lanes * lanes {
    charges[at] == charge_of_page(zone, slots[at], users_in(finals[at]), places[at])
  }

  for group in 0..slots.size / lanes {
    at = group * lanes
    var share = [u32(0); lanes], counts = [u32(0); lanes]
    for k in 0..lanes {
      share[k] = page_share(zone, slots[at + k], users_in(finals[at + k]), places[at + k])
    }

    for k in 0..lanes { (share[k], counts[k]) = halves_for(share[k], places[at + k]) }

    for k in 0..lanes { charges[at + k] = join_halves(share[k], counts[k]) }
  }
}

// Returns how many of the slots had users.
simd fn clear(edit tallies: [Tally]) -> Int {
  require tallies.size == slot_count
  claim every tally in tallies { tally == 0 }

  var used: u32 = 0
  for edit tally in tallies {
    used += u32(Int(users_in(tally) != 0))
    tally = 0
  }

  used
}
