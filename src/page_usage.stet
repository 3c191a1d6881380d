// Counts the users of the single pages, and charges each stretch for its own.
//
// This takes two passes over each zone's pages. The first counts each slot's users, and the second
// divides the pages. Both go in order of pid, as a Walk does over the mappings.
import ./accounts { Account, Charge, charge_of_page, halves_for, join_halves, post }
import ./capture { Amount, Capture, Store, Stray, min_page_size }
import ./counting_sort { sort_by_small_key }
import ./coverage { Coverage }
import ./pages { Frame }
import ./shares { ZoneNumber, page_share }
import ./zones { Zone, lanes, slot_count }

// A slot's users are in the low half, and the number of the latest of them is in the high half.
type Tally = u32
const stray_tally: Tally = 0xffff_0000
const max_processes = 0xfffe

inline fn users_in(tally: Tally) -> u16 { u16(tally % 0x1_0000) }

// What was counted in some of the zones of one store.
type Count {
  accounts: List<Account>,  // one for each stretch
  aliases: List<u16>,       // likewise
  frames_in_use: Int = 0,
  strays: List<Stray> = [],
}

fn Count.new(stretch_count: Size) -> Count {
  Count { accounts: List.filled(stretch_count, 0), aliases: List.filled(stretch_count, 0) }
}

// The figures leave out the strays.
pub type PageUsage {
  by_store: List<Count>,
  pub readonly in_use: Amount,
  pub readonly strays: List<Stray>,  // in order of stretch
}

pub fn PageUsage.charge(self, stretch: Size, store: Store) -> Charge {
  total = @by_store[Int(store)]
  Charge {
    ..accounts.unpack(total.accounts[stretch]),
    aliased: Int(total.aliases[stretch]) * min_page_size,
  }
}

pub fn count(capture: Capture) -> PageUsage {
  coverage = Coverage.of(if capture.blocks.is_empty() { [] } else { [capture.mappings[..]] })
  workers = zones.sweep(
    capture.blocks,
    store => Worker { store, found: Count(capture.stretches.size) },
    (edit worker, zone) => worker.add_zone(capture, coverage, zone),
  )

  var by_store = Store.all.map(_ => Count(capture.stretches.size))
  var in_use = Amount {}, strays = List<Stray>()
  for worker in workers {
    store = worker.store
    part = worker.found
    edit total = by_store[Int(store)]
    for stretch, account in part.accounts { total.accounts[stretch] += account }
    for stretch, aliases in part.aliases { total.aliases[stretch] += aliases }
    in_use.add(store, part.frames_in_use * min_page_size)
    strays.extend(part.strays)
  }

  sort_by_small_key(edit strays, capture.stretches.size, stray => stray.stretch)
  PageUsage { by_store, in_use, strays }
}

type Worker {
  store: Store,
  found: Count,
  tallies: List<Tally> = List.filled(slot_count, 0),
  places: List<u16> = [],
}

fn Worker.add_zone(edit self, capture: Capture, coverage: Coverage, zone: Zone) {
  coverage.mark(zone, max_processes, edit @tallies, stray_tally)
  @places.grow_to(zone.page_count + lanes, 0)
  @found.count_users(capture, zone, edit @tallies, edit @places)
  @found.divide(capture, zone, @tallies, @places)
  @found.frames_in_use += clear(edit @tallies)
}

// Gives each page its process's place among the users, from 1, or 0 if it's an alias or a stray.
simd fn Count.count_users(
  edit self,
  capture: Capture,
  zone: Zone,
  edit tallies: [Tally],
  edit places: [u16],
) {
  require tallies.size == slot_count

  zone.visit(capture.blocks, (segment, block, pages_before) => {
    slots = block.slots[segment.start..segment.end]
    edit own_places = places[pages_before..][..slots.size]
    latest = min(segment.process, max_processes) << 16
    for index, slot in slots {
      tally = tallies[slot]
      if tally < latest {
        tallies[slot] = latest | (u32(users_in(tally)) + 1)
        own_places[index] = users_in(tallies[slot])
        continue
      }

      own_places[index] = 0
      stretch = block.first_account + (block.tags.get(segment.start + index) else 0)
      if tally == stray_tally {
        @strays.push(capture.stray(stretch, zone.first_frame + slot))
      } else {
        @aliases[stretch] += 1
      }
    }
  })
}

fn Count.divide(edit self, capture: Capture, zone: Zone, tallies: [Tally], places: [u16]) {
  var finals = List<Tally>(), charges = List<Account>()
  zone.visit(capture.blocks, (segment, block, pages_before) => {
    size = Int(segment.end - segment.start)
    slots = block.slots[segment.start..][..size.round_up(lanes)]
    zones.look_up(tallies, slots, edit finals)
    charges.grow_to(slots.size, 0)
    find_charges(
      zones.number_in_store(zone.first_frame),
      slots,
      finals,
      places[pages_before..],
      edit charges,
    )
    tags = block.tags.slice(segment.start, segment.end)
    post(charges[..size], tags, edit @accounts[block.first_account..])
  })
}

// The slots are padded to whole lanes.
simd fn find_charges(
  zone: ZoneNumber,
  slots: [u16],
  finals: [Tally],
  places: [u16],
  edit charges: [Account],
) {
  require finals.size >= slots.size, places.size >= slots.size, charges.size >= slots.size
  claim every at in 0..slots.size / lanes * lanes {
    charges[at] == charge_of_page(zone, slots[at], users_in(finals[at]), places[at])
  }

  for group in 0..slots.size / lanes {
    invariant every done in 0..group * lanes {
      charges[done] == charge_of_page(zone, slots[done], users_in(finals[done]), places[done])
    }

    at = group * lanes
    var share = [u32(0); lanes], counts = [u32(0); lanes]
    for k in 0..lanes {
      share[k] = page_share(zone, slots[at + k], users_in(finals[at + k]), places[at + k])
    }

    spec shares = share
    prove every k in 0..lanes {
      shares[k] == page_share(zone, slots[at + k], users_in(finals[at + k]), places[at + k])
    }

    for k in 0..lanes { (share[k], counts[k]) = halves_for(share[k], places[at + k]) }
    prove every k in 0..lanes {
      (share[k], counts[k]) == halves_for(shares[k], places[at + k])
    }

    for k in 0..lanes { charges[at + k] = join_halves(share[k], counts[k]) }
  }
}

// Returns how many of the slots had users.
simd fn clear(edit tallies: [Tally]) -> Int {
  require tallies.size == slot_count

  var used: u32 = 0
  for edit tally in tallies {
    used += u32(Int(users_in(tally) != 0))
    tally = 0
  }

  used
}
