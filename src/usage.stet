// Adds up what each region and each process uses.
part proofs/usage

import ./accounts { Charge }
import ./capture { Amount, Capture, Location, Pid, Region, Store, address_of, physical_limit }
import ./coverage { Coverage }
import ./ownership { Figure, bytes_where, counts_in, figure_of }
import ./page_usage
import ./walk { Piece, Walk, is_step }

// All in bytes. Only `aliased` counts a page that the process has at a lower address too.
pub data Usage {
  resident: Int = 0,      // RAM, with shared pages in full
  private: Int = 0,       // RAM that no other process uses
  proportional: Int = 0,  // RAM, with a fair share of each shared page
  aliased: Int = 0,       // further mappings of RAM that's already counted
  swapped: Int = 0,       // swap, with shared pages in full
  swap_share: Int = 0,    // swap, with a fair share of each shared page
}

pub spec fn Usage.of(self, figure: Figure) -> Int {
  match figure {
    :resident => @resident
    :private => @private
    :proportional => @proportional
    :swapped => @swapped
    :swap_share => @swap_share
  }
}

pub fn Usage.add(edit self, other: Usage) {
  @resident += other.resident
  @private += other.private
  @proportional += other.proportional
  @aliased += other.aliased
  @swapped += other.swapped
  @swap_share += other.swap_share
}

fn Usage.add_charge(edit self, store: Store, charge: Charge) {
  match store {
    :ram => {
      @resident += charge.counted
      @private += charge.private
      @proportional += charge.share
      @aliased += charge.aliased
    }
    :swap => {
      @swapped += charge.counted
      @swap_share += charge.share
    }
  }
}

fn charge_for(piece: Piece) -> Charge {
  if piece.is_alias { return Charge { aliased: piece.size } }
  private = if piece.users == 1 { piece.size } else { 0 }
  Charge { counted: piece.size, private, share: piece.share() }
}

pub data Survey {
  by_region: List<Usage>,  // in the order of the capture's regions
  by_process: Map<Pid, Usage>,
  total: Usage,
  in_use: Amount,  // counted from the physical pages, and not from the shares
}

// If the capture was read without its pages' regions, only each process's total is right.
pub fn survey(take capture: Capture) -> Survey {
  proved require capture.is_well_formed()

  singles = page_usage.count(capture, Coverage.for_singles_of(capture))
  var by_region = capture.regions.map(region => {
    var usage = Usage {}
    for stretch in region.first_stretch..region.end_stretch {
      for store in Store.all { usage.add_charge(store, singles.charge(stretch, store)) }
    }

    usage
  })

  capture.keep_strays(singles.strays)
  in_use = charge_mappings(capture, edit by_region).plus(singles.in_use())

  var by_process = Map.of(capture.pids(), pid => (pid, Usage {})), total = Usage {}
  for index, usage in by_region {
    by_process.get_or_insert(capture.regions[index].pid, Usage {}).add(usage)
    total.add(usage)
  }

  if in_use != (Amount { ram: total.proportional, swap: total.swap_share }) {
    panic("the shares should add up to the bytes in use")
  }

  Survey { by_region, by_process, total, in_use }
}

// Returns the bytes in use.
fn charge_mappings(capture: Capture, edit by_region: List<Usage>) -> Amount {
  require by_region.size == capture.regions.size
  claim by_region.size == capture.regions.size
  claim every pid: Pid {
    every figure: Figure {
      charged(capture.regions, by_region, pid, figure)
        == charged(capture.regions, old by_region, pid, figure) + figure_of(capture, pid, figure)
    }
  }

  var walk = Walk(capture)
  proof nothing_is_given(walk)
  loop {
    // Each process has been charged for just the bytes that the walk has given it.
    invariant identical(walk.capture, capture), has_charged(walk, old by_region, by_region)

    spec (before, earlier_charges) = (walk, by_region)
    piece = walk.next() else {
      proof everything_is_given(before)
      return walk.in_use()
    }

    by_region[piece.region].add_charge(piece.store(), charge_for(piece))
    proof piece_is_charged(before, piece, walk, old by_region, earlier_charges, by_region)
  }
}
