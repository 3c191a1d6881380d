// How a capture's single pages are divided into those that are counted in zones, and the strays.
import ../capture { Capture, Pid, Stray }
import ../coverage { Coverage }
import ../pages { Frame }
import ../zones { Zone, has_page, slot_count }

pub spec data Singles { capture: Capture, coverage: Coverage, max_processes: Int }

pub spec fn Singles.is_stray(self, frame: Int) -> Bool {
  opaque
  @coverage.is_stray(@capture.blocks, @max_processes, frame)
}

pub spec fn Singles.has(self, pid: Int, frame: Int) -> Bool {
  has_page(@capture.blocks, pid, frame)
}

pub spec fn has_stray(capture: Capture, strays: [Stray], pid: Int, frame: Int) -> Bool {
  any stray in strays { stray.is_of(capture, pid) and stray.frame == frame }
}

// Whether these are just the strays that are on the frames `first..end`.
pub spec fn Singles.are_strays(self, strays: [Stray], first: Int, end: Int) -> Bool {
  every pid: Pid {
    every frame: Frame {
      has_stray(@capture, strays, pid, frame)
        == (first <= frame < end and @is_stray(frame) and @has(pid, frame))
    }
  }
}

// Whether the process has this slot in one of the zone's first few segments.
pub spec fn Singles.has_met(self, zone: Zone, count: Int, pid: Int, slot: Int) -> Bool {
  any index, segment in zone.segments {
    index < count and segment.pid(@capture.blocks) == pid and segment.has(@capture.blocks, slot)
  }
}

pub spec fn Singles.are_strays_so_far(self, strays: [Stray], zone: Zone, count: Int) -> Bool {
  every pid: Pid {
    every frame: Frame {
      has_stray(@capture, strays, pid, frame)
        == (@is_stray(frame) and @has_met(zone, count, pid, frame - zone.first_frame))
    }
  }
}

pub proof fn meets_whole_zone(singles: Singles, zone: Zone) {
  require zone.is_of(singles.capture.blocks)
  claim every pid: Pid {
    every frame: Frame {
      singles.has_met(zone, zone.segments.size, pid, frame - zone.first_frame)
        == (zone.first_frame <= frame < zone.first_frame + slot_count and singles.has(pid, frame))
    }
  } by {
    if u16.of(frame - zone.first_frame) is some(slot) {
      prove singles.has(pid, zone.first_frame + slot)
        == singles.has_met(zone, zone.segments.size, pid, slot)
    }
  }
}
