// Lines up one process's stretches in two captures, by virtual address.
import ./capture { Capture, Region }
import ./sides { Side, after_side, before_side, side_count }
import ./units { Pid, Virtual, min_page_size, virtual_limit }

// The most pages that an interval has in each capture. If they're far apart, it spans many more.
pub const max_interval_pages = 4096

// One process in one capture. It has no name and no regions if it isn't there.
pub data View { capture: read Capture, name: Str?, regions: [Region] }

// A range of addresses, and the stretch that has one owner's pages there in each capture.
pub data Interval {
  pid: Pid,
  start: Virtual,
  end: Virtual,
  stretches: [Size?; 2],
  is_unpaired: Bool = false,  // whether its pages are strays (see strays.stet)
}

pub fn Interval.stretch(self, side: Side) -> Size {
  @stretches[side] else panic("the interval should have pages in that capture")
}

// A stretch, or else consecutive mappings.
data Extent { start: Virtual, end: Virtual, region: Size, stretch: Size?, needs_cuts: Bool = false }

// The intervals have each page of each stretch once, in order of address.
pub fn line_up(pid: Pid, before: View, after: View) -> List<Interval> {
  extents = [extents_of(before), extents_of(after)]
  var intervals = List<Interval>(), next = [0, 0], start: Virtual = 0
  while start < virtual_limit {
    // The interval goes on until an extent of either side starts or ends.
    var here: [Extent?; 2] = [none, none], end: Virtual = virtual_limit
    for side in 0..side_count {
      if extents[side].get(next[side]) is some(passed) and passed.end == start { next[side] += 1 }
      extent = extents[side].get(next[side]) else continue
      if extent.start <= start { here[side] = extent }
      end = min(end, if extent.start <= start { extent.end } else { extent.start })
    }

    if here.any(each => each is some(Extent { needs_cuts: true, .. })) {
      end = min(end, start + max_interval_pages * min_page_size)
    }

    stretches = [here[before_side]?.stretch, here[after_side]?.stretch]
    is_unpaired = here.any(each => each is some(Extent { stretch: none, .. }))
    has_one_owner = here is [some(was), some(now)]
      and before.name == after.name
      and before.regions[was.region].name == after.regions[now.region].name
    parts: [[Size?; 2]; 2] = if has_one_owner {
      [stretches, [none, none]]
    } else {
      [[stretches[before_side], none], [none, stretches[after_side]]]
    }

    for part in parts {
      if part != [none, none] {
        intervals.push(Interval { pid, start, end, stretches: part, is_unpaired })
      }
    }

    start = end
  }

  intervals
}

fn extents_of(view: View) -> List<Extent> {
  var extents = List<Extent>()
  for number, region in view.regions {
    var first = region.first_mapping
    for index in region.first_stretch..region.end_stretch {
      stretch = view.capture.stretches[index]
      add_mappings(edit extents, view, number, first, stretch.mappings_before)
      extents.push(Extent {
        start: stretch.start,
        end: stretch.end,
        region: number,
        stretch: index,
        needs_cuts: stretch.pages.offsets.size > max_interval_pages,
      })

      first = stretch.mappings_before
    }

    add_mappings(edit extents, view, number, first, region.end_mapping)
  }

  extents
}

fn add_mappings(edit extents: List<Extent>, view: View, region: Size, first: Size, end: Size) {
  mappings = view.capture.mappings[first..end]
  last = mappings.last() else return
  start = mappings[0].virtual
  extents.push(Extent { start, end: last.virtual + last.size(), region, stretch: none })
}
