// Adds up what each region and each process uses.
import ./capture { Amount, Capture, Pid }
import ./walk { Piece, Walk }

// All in bytes. Only `aliased` counts a page that the process has at a lower address too.
pub data Usage {
  resident: Int = 0,      // RAM, with shared pages in full
  private: Int = 0,       // RAM that no other process uses
  proportional: Int = 0,  // RAM, with a fair share of each shared page
  aliased: Int = 0,       // further mappings of RAM that's already counted
  swapped: Int = 0,       // swap, with shared pages in full
  swap_share: Int = 0,    // swap, with a fair share of each shared page
}

pub fn Usage.add(edit self, other: Usage) {
  @resident += other.resident
  @private += other.private
  @proportional += other.proportional
  @aliased += other.aliased
  @swapped += other.swapped
  @swap_share += other.swap_share
}

fn Usage.add_piece(edit self, piece: Piece) {
  match piece.store() {
    :ram if piece.is_alias => @aliased += piece.size
    :ram => {
      @resident += piece.size
      @proportional += piece.share()
      if piece.users == 1 { @private += piece.size }
    }
    :swap if piece.is_alias => {}
    :swap => {
      @swapped += piece.size
      @swap_share += piece.share()
    }
  }
}

pub data Survey {
  by_region: List<Usage>,  // in the order of the capture's regions
  by_process: Map<Pid, Usage>,
  total: Usage,
  in_use: Amount,  // counted from the physical pages, and not from the shares
}

pub fn survey(capture: Capture) -> Survey {
  var walk = Walk(capture), by_region = List.filled(capture.regions.size, Usage {})
  while walk.next() is some(piece) { by_region[piece.region].add_piece(piece) }

  var by_process = Map.of(capture.pids(), pid => (pid, Usage {})), total = Usage {}
  for index, usage in by_region {
    by_process.get_or_insert(capture.regions[index].pid, Usage {}).add(usage)
    total.add(usage)
  }

  in_use = walk.in_use()
  if in_use != (Amount { ram: total.proportional, swap: total.swap_share }) {
    panic("the shares should add up to the bytes in use")
  }

  Survey { by_region, by_process, total, in_use }
}
