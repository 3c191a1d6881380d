// A *stray* is a single page that has to become a mapping after all. This puts strays among their
// capture's mappings, where they're counted like any other. That's slower, but changes no figure.
//
// A page that's in a block is found to be a stray when its zone is counted, by `Coverage.mark`, if:
// - a mapping covers its frame. Zones know nothing of mappings, so they'd miss some of its users.
// - its zone has more processes than the zone's table can tell apart.
//
// `growth` also keeps a page out of the blocks, as an *unpaired* stray, if:
// - the other capture has mappings at its virtual address, since only a mapping can be compared
//   with those (`intervals.line_up`).
// - its process comes after as many as can be paired (`Pairer.pair_processes`).
//
// In `growth`, the mappings and the unpaired strays of either capture cover a frame in both.
part of capture

import ./pages { Frame, location_of }

// A block doesn't keep addresses, so a page from one gets a *stand-in*, whose address only puts it
// in order among the mappings. An unpaired page has its real address.
pub data Stray { stretch: Size, virtual: Virtual, frame: Frame, is_stand_in: Bool }

pub fn Stray.mapping(self) -> Mapping {
  Mapping {
    virtual: @virtual,
    location: location_of(@frame),
    count: 1,
    page_bits: min_page_bits,
    is_stand_in: @is_stand_in,
  }
}

pub spec fn Stray.is_of(self, capture: Capture, pid: Int) -> Bool {
  capture.stretches.get(@stretch)?.pid == pid
}

pub spec fn are_sorted(strays: [Stray]) -> Bool {
  every later in 0..strays.size {
    every earlier in 0..later { strays[earlier].stretch <= strays[later].stretch }
  }
}

pub fn Capture.stray(self, stretch: Size, frame: Frame) -> Stray {
  Stray { stretch, virtual: @stretches[stretch].start, frame, is_stand_in: true }
}

// Drops the blocks, once they've been counted, and makes a mapping of each stray. The strays are in
// order of stretch.
pub fn Capture.keep_strays(edit self, strays: [Stray]) {
  claim @blocks.is_empty() and @regions.size == old @regions.size
  claim every index, region in @regions { region.pid == (old @regions)[index].pid }

  // Each process keeps its own mappings, and gains just its own strays.
  claim if (old self).is_well_formed() and are_sorted(strays) {
    every pid: Pid {
      every mapping: Mapping {
        @has_mapping(pid, mapping)
          == ((old self).has_mapping(pid, mapping)
            or any stray in strays { stray.is_of(old self, pid) and stray.mapping() == mapping })
      }
    }
  }

  // So does each region.
  claim if (old self).is_well_formed() and are_sorted(strays) {
    regions_gain(old self, self, strays)
  }

  @blocks = []
  if strays.is_empty() { return }

  insert_strays(edit @mappings, @stretches, strays)
  for index in 0..@regions.size { @regions[index].move_past(strays) }

  proof if (old self).is_well_formed() and are_sorted(strays) {
    strays_are_kept(old self, self, strays)
  }
}

fn insert_strays(edit mappings: List<Mapping>, stretches: [Stretch], strays: [Stray]) {
  spec merge = Merge { mappings: old mappings, stretches, strays }
  claim every stray in strays { stray.stretch < stretches.size }
  claim if merge.is_possible() { merge.is_done_from(0, 0, mappings) }

  var unmoved = mappings.size
  mappings.grow_by(strays.size, strays[0].mapping())
  for earlier, stray in reverse strays {
    invariant unmoved == merge.place(earlier) and mappings.size == merge.mappings.size + strays.size
    invariant if merge.is_possible() { merge.is_done_from(earlier, unmoved, mappings) }

    spec before = mappings
    at = stretches[stray.stretch].mappings_before
    mappings.copy_items(at, at + earlier + 1, unmoved - at)
    mappings[at + earlier] = stray.mapping()
    proof if merge.is_possible() { stray_is_inserted(merge, earlier, before, mappings) }
    unmoved = at
  }
}

inline fn Region.move_past(edit self, strays: [Stray]) {
  claim is_moved(old self, self, strays)

  @end_mapping += strays.partition_point(stray => stray.stretch < @end_stretch)
  @first_mapping += strays.partition_point(stray => stray.stretch < @first_stretch)
}
