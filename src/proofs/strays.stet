// How strays are put in among the mappings.
part of capture

spec data Merge { mappings: [Mapping], stretches: [Stretch], strays: [Stray] }

// How many of the mappings come before the stray with this index.
spec fn Merge.place(self, index: Int) -> Int {
  if index < 0 { return 0 }
  stray = @strays.get(index) else return @mappings.size
  @stretches.get(stray.stretch)?.mappings_before else @mappings.size
}

spec fn Merge.is_possible(self) -> Bool {
  every index in 0..=@strays.size { @place(index - 1) <= @place(index) <= @mappings.size }
}

// Whether the strays from `first` on are in place, and so are all but the first few mappings.
spec fn Merge.is_done_from(self, first: Int, unmoved: Int, merged: [Mapping]) -> Bool {
  (every at in 0..unmoved { merged.get(at) == @mappings.get(at) })
    and (every index, stray in @strays {
      index < first or merged.get(@place(index) + index) == stray.mapping()
    })
    and every index in first..=@strays.size {
      every at in max(@place(index - 1), unmoved)..@place(index) {
        merged.get(at + index) == @mappings.get(at)
      }
    }
}

proof fn stray_is_inserted(merge: Merge, index: Size, was: [Mapping], now: [Mapping]) {
  spec (at, unmoved) = (merge.place(index), merge.place(index + 1))

  require merge.is_possible(),
    index < merge.strays.size,
    merge.is_done_from(index + 1, unmoved, was)
  require now.size == was.size, was.size == merge.mappings.size + merge.strays.size
  require now[at + index] == merge.strays[index].mapping()
  require every from in at..unmoved { now[from + index + 1] == was[from] }
  require every other, mapping in was {
    at + index <= other <= unmoved + index or now[other] == mapping
  }

  claim merge.is_done_from(index, at, now)

  prove every later in index + 1..=merge.strays.size { merge.place(later) >= unmoved }
}

// Whether just the first few strays are of earlier stretches than this.
spec fn come_before(strays: [Stray], count: Int, stretch: Int) -> Bool {
  0 <= count <= strays.size
    and every index, stray in strays { (index < count) == (stray.stretch < stretch) }
}

spec fn is_moved(was: Region, now: Region, strays: [Stray]) -> Bool {
  now.pid == was.pid
    and now.name == was.name
    and (not are_sorted(strays)
      or (come_before(strays, now.first_mapping - was.first_mapping, was.first_stretch)
        and come_before(strays, now.end_mapping - was.end_mapping, was.end_stretch)))
}

// Mappings `first..end` and strays `low..high` end up together, with nothing else among them.
proof fn range_is_merged(
  merge: Merge,
  merged: [Mapping],
  first: Int,
  end: Int,
  low: Int,
  high: Int,
  mapping: Mapping,
) {
  require merge.is_possible(),
    merge.is_done_from(0, 0, merged),
    0 <= low <= high <= merge.strays.size
  require merge.place(low - 1) <= first <= merge.place(low)
  require merge.place(high - 1) <= end <= merge.place(high)
  decreases high - low
  claim low == high or first <= end
  claim is_among(mapping, merged, first + low, end + high)
    == (is_among(mapping, merge.mappings, first, end)
      or any index in low..high { merge.strays[index].mapping() == mapping })

  start = if low == high { first } else { merge.place(high - 1) }
  if low < high {
    range_is_merged(merge, merged, first, start, low, high - 1, mapping)
  }
}

pub spec fn regions_gain(was: Capture, now: Capture, strays: [Stray]) -> Bool {
  opaque
  now.regions.size == was.regions.size and every index, region in was.regions {
    moved = now.regions[index]
    moved.pid == region.pid and moved.name == region.name and every mapping: Mapping {
      now.region_has(moved, mapping)
        == (was.region_has(region, mapping) or any stray in strays {
          region.has_stretch(stray.stretch) and stray.mapping() == mapping
        })
    }
  }
}

proof fn strays_are_kept(was: Capture, now: Capture, strays: [Stray]) {
  spec merge = Merge { mappings: was.mappings, stretches: was.stretches, strays }

  require was.is_well_formed(), are_sorted(strays), now.regions.size == was.regions.size
  require every stray in strays { stray.stretch < was.stretches.size }
  require not merge.is_possible() or merge.is_done_from(0, 0, now.mappings)
  require every index, region in was.regions { is_moved(region, now.regions[index], strays) }

  claim regions_gain(was, now, strays)
  claim every pid: Pid {
    every mapping: Mapping {
      now.has_mapping(pid, mapping)
        == (was.has_mapping(pid, mapping)
          or any stray in strays { stray.is_of(was, pid) and stray.mapping() == mapping })
    }
  }

  prove merge.is_possible()

  prove every index, region in was.regions {
    every mapping: Mapping {
      is_among(
        mapping,
        now.mappings,
        now.regions[index].first_mapping,
        now.regions[index].end_mapping,
      )
        == (is_among(mapping, was.mappings, region.first_mapping, region.end_mapping)
          or any stray in strays {
            region.has_stretch(stray.stretch) and stray.mapping() == mapping
          })
    }
  } by {
    low = now.regions[index].first_mapping - region.first_mapping
    high = now.regions[index].end_mapping - region.end_mapping
    range_is_merged(
      merge, now.mappings, region.first_mapping, region.end_mapping, low, high, mapping,
    )
  }
}
