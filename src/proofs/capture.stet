// How a capture's lists fit together.
part of capture

pub spec fn Region.has_stretch(self, stretch: Int) -> Bool {
  @first_stretch <= stretch < @end_stretch
}

// Each stretch is in just one region, which is of its process and has the mappings around it.
pub spec fn are_laid_out(regions: [Region], stretches: [Stretch], mapping_count: Int) -> Bool {
  are_inside = every region in regions {
    region.end_mapping <= mapping_count
      and region.end_stretch <= stretches.size
      and is_boundary(stretches, region.first_stretch, region.first_mapping)
      and is_boundary(stretches, region.end_stretch, region.end_mapping)
      and every index, stretch in stretches {
        stretch.pid == region.pid or not region.has_stretch(index)
      }
  }

  are_inside and every index, stretch in stretches {
    regions.count(region => region.has_stretch(index)) == 1
      and stretch.mappings_before <= mapping_count
      and is_boundary(stretches, index, stretch.mappings_before)
  }
}

// Whether some line of the capture has just this many stretches and mappings before it.
spec fn is_boundary(stretches: [Stretch], stretch_count: Int, mapping_count: Int) -> Bool {
  every index, stretch in stretches {
    if index < stretch_count {
      stretch.mappings_before <= mapping_count
    } else {
      stretch.mappings_before >= mapping_count
    }
  }
}

// A block's pages are charged to stretches of the same process.
pub spec fn have_own_accounts(blocks: [Block<u8>], stretches: [Stretch]) -> Bool {
  every block in blocks {
    block.account_count > 0
      and every index in block.first_account..block.first_account + block.account_count {
        stretches.get(index)?.pid == block.pid
      }
  }
}

spec fn with_open(regions: [Region], open: Region?) -> [Region] {
  if open is some(region) { regions + [region] } else { regions }
}

spec fn are_alike(before: [Stretch], after: [Stretch]) -> Bool {
  before.size == after.size and every index, stretch in after {
    stretch.pid == before[index].pid and stretch.mappings_before == before[index].mappings_before
  }
}

// A process has just the single pages of its stretches.
pub proof fn Capture.pages_are_in_stretches(self, pid: Pid, frame: Frame) {
  require have_own_accounts(@blocks, @stretches)
  claim zones.has_page(@blocks, pid, frame) == any stretch: Size {
    @stretches.get(stretch)?.pid == pid and @stretch_has(stretch, frame)
  }

  prove every block in @blocks {
    every at: Size {
      stretch = stretch_at(block, at)
      @stretches.get(stretch)?.pid == block.pid
        and (@stretch_has(stretch, frame) or not block.has_at(at, frame))
    }
  }
}
