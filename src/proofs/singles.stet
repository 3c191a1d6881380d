// How a capture's single pages are divided into those that are counted in zones, and the strays.
import ../capture { Capture, Mapping, Stray }
import ../coverage { Coverage }
import ../ownership { Figure, covers, maps, maps_in_page, pid_limit }
import ../pages { Frame, address_of_frame, is_on_frame }
import ../units { Location, PageBits, Pid }
import ../zones { Zone, has_page, slot_count }
import ./counting { part_of_figure }

pub spec data Singles { capture: Capture, coverage: Coverage, process_limit: Int }

// Whether the frame is left to the mappings. With no blocks, every frame is.
pub spec fn Singles.is_stray(self, frame: Int) -> Bool {
  opaque
  @capture.blocks.is_empty() or @coverage.is_stray(@capture.blocks, @process_limit, frame)
}

pub spec fn Singles.has(self, pid: Int, frame: Int) -> Bool {
  has_page(@capture.blocks, pid, frame)
}

// How many processes with pids below `limit` have a page on the frame.
pub spec fn Singles.users_below(self, limit: Int, frame: Int) -> Int {
  range_list(1, limit).count(pid => @has(pid, frame))
}

// What a frame that's counted in its zone adds to a process's figure, if it's in the figure's
// store.
pub spec fn Singles.charge_for(self, pid: Int, figure: Figure, number: Int) -> Int {
  opaque
  users = @users_below(pid_limit, number)
  is_counted = 0 <= number < pages.frame_count and @has(pid, number) and not @is_stray(number)
  if not is_counted or not 1 <= users < pid_limit { return 0 }
  part_of_figure(figure, address_of_frame(Frame(number)), 4096, users, @users_below(pid, number))
}

pub spec fn Singles.figure_for(self, pid: Int, figure: Figure, number: Int) -> Int {
  if (number < pages.swap_flag) == (figure.store is :ram) {
    @charge_for(pid, figure, number)
  } else {
    0
  }
}

pub spec fn has_stray(capture: Capture, strays: [Stray], pid: Int, frame: Int) -> Bool {
  any stray in strays { stray.is_of(capture, pid) and stray.frame == frame }
}

// Whether these are just the strays that are on the frames `first..end`.
pub spec fn Singles.are_strays(self, strays: [Stray], first: Int, end: Int) -> Bool {
  every pid: Pid {
    every frame: Frame {
      has_stray(@capture, strays, pid, frame)
        == (first <= frame < end and @is_stray(frame) and @has(pid, frame))
    }
  }
}

// Whether the process has this slot in one of the zone's first few segments.
pub spec fn Singles.has_met(self, zone: Zone, count: Int, pid: Int, slot: Int) -> Bool {
  any index, segment in zone.segments {
    index < count and segment.pid(@capture.blocks) == pid and segment.has(@capture.blocks, slot)
  }
}

pub proof fn meets_whole_zone(singles: Singles, zone: Zone) {
  require zone.is_of(singles.capture.blocks)
  claim every pid: Pid {
    every frame: Frame {
      singles.has_met(zone, zone.segments.size, pid, frame - zone.first_frame)
        == (zone.first_frame <= frame < zone.first_frame + slot_count and singles.has(pid, frame))
    }
  }
}

// Whether the byte is counted in its zone.
pub spec fn Singles.is_in_zone(self, byte: Int) -> Bool {
  any frame: Frame { is_on_frame(frame, byte) and not @is_stray(frame) }
}

// Whether `rest` has just the memory that isn't counted in zones, which includes every mapping.
pub spec fn Singles.leaves(self, rest: Capture) -> Bool {
  every byte: Location {
    (every mapping in @capture.mappings { not (covers(mapping, byte) and @is_in_zone(byte)) })
      and every pid: Pid {
        every bits: PageBits {
          maps_in_page(rest, pid, byte, bits)
            == (maps_in_page(@capture, pid, byte, bits) and not @is_in_zone(byte))
        }
      }
  }
}

pub proof fn strays_leave_the_rest(singles: Singles, strays: [Stray], rest: Capture) {
  spec whole = singles.capture

  require whole.blocks.is_empty() or singles.coverage.has_all(whole.mappings),
    rest.blocks.is_empty()
  require singles.are_strays(strays, 0, pages.frame_count)
  require every pid: Pid {
    every mapping: Mapping {
      rest.has_mapping(pid, mapping)
        == (whole.has_mapping(pid, mapping)
          or any stray in strays { stray.is_of(whole, pid) and stray.mapping() == mapping })
    }
  }

  claim singles.leaves(rest)

  prove every byte: Location {
    every mapping in whole.mappings { not (covers(mapping, byte) and singles.is_in_zone(byte)) }
  }

  prove every byte: Location {
    every pid: Pid {
      every bits: PageBits {
        maps_in_page(rest, pid, byte, bits)
          == (maps_in_page(whole, pid, byte, bits) and not singles.is_in_zone(byte))
      }
    }
  } by {
    prove every stray in strays {
      stray.mapping().page_bits == 12
        and covers(stray.mapping(), byte) == is_on_frame(stray.frame, byte)
        and (rest.has_mapping(pid, stray.mapping()) or not stray.is_of(whole, pid))
    }
  }
}

pub proof fn rest_maps(singles: Singles, rest: Capture) {
  require singles.leaves(rest)
  claim every byte: Location {
    every pid: Pid {
      maps(rest, pid, byte) == (maps(singles.capture, pid, byte) and not singles.is_in_zone(byte))
    }
  }
}

// Only single pages are on a frame that's counted in its zone.
pub proof fn zone_maps(singles: Singles, rest: Capture, frame: Frame, byte: Location) {
  require singles.leaves(rest), is_on_frame(frame, byte), not singles.is_stray(frame)
  claim every pid: Pid { maps(singles.capture, pid, byte) == singles.has(pid, frame) }
  claim every pid: Pid {
    every bits: PageBits {
      bits == 12 or not maps_in_page(singles.capture, pid, byte, bits)
    }
  }

  prove every pid: Pid {
    every bits: PageBits {
      maps_in_page(singles.capture, pid, byte, bits) == (bits == 12 and singles.has(pid, frame))
    }
  }
}
