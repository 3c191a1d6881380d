// Adds up what each region and each process uses.
part proofs/usage

import ./accounts { Charge }
import ./capture { Capture, Region }
import ./coverage { Coverage }
import ./ownership {
  Figure, bytes_where, counts_in, figure_of, is_in_use, maps, pid_limit, rank_of, users_of,
}
import ./page_usage { PageUsage, figure_if_own }
import ./pages { Frame, frame_count }
import ./units { Amount, Location, Pid, Store, physical_limit }
import ./walk { Piece, Walk, is_step }

// All in bytes. Only `aliased` counts a page that the process has at a lower address too.
pub data Usage {
  resident: Int = 0,      // RAM, with shared pages in full
  private: Int = 0,       // RAM that no other process uses
  proportional: Int = 0,  // RAM, with a fair share of each shared page
  aliased: Int = 0,       // further mappings of RAM that's already counted
  swapped: Int = 0,       // swap, with shared pages in full
  swap_share: Int = 0,    // swap, with a fair share of each shared page
}

pub spec fn Usage.of(self, figure: Figure) -> Int {
  match figure {
    :resident => @resident
    :private => @private
    :proportional => @proportional
    :swapped => @swapped
    :swap_share => @swap_share
  }
}

pub fn Usage.add(edit self, other: Usage) {
  @resident += other.resident
  @private += other.private
  @proportional += other.proportional
  @aliased += other.aliased
  @swapped += other.swapped
  @swap_share += other.swap_share
}

fn Usage.add_charge(edit self, store: Store, charge: Charge) {
  match store {
    :ram => {
      @resident += charge.counted
      @private += charge.private
      @proportional += charge.share
      @aliased += charge.aliased
    }
    :swap => {
      @swapped += charge.counted
      @swap_share += charge.share
    }
  }
}

fn charge_for(piece: Piece) -> Charge {
  if piece.is_alias { return Charge { aliased: piece.size } }
  private = if piece.users == 1 { piece.size } else { 0 }
  Charge { counted: piece.size, private, share: piece.share() }
}

pub data Survey {
  by_region: List<Usage>,  // in the order of the capture's regions
  by_process: Map<Pid, Usage>,
  total: Usage,
  in_use: Amount,  // counted from the physical pages, and not from the shares
}

// If the capture was read without its pages' regions, only each process's total is right.
pub fn survey(take capture: Capture) -> Survey {
  spec whole = old capture
  require capture.has_sorted_its_pages()
  proved require capture.is_well_formed()

  // Every process is listed, and each of its figures is exactly what it should be.
  claim every pid in whole.pids() { result.by_process.has(pid) }
  claim every pid, usage in result.by_process {
    every figure: Figure { usage.of(figure) == figure_of(whole, pid, figure) }
  }

  // Each process's regions add up to those figures too.
  claim are_right(whole, result.by_region)

  // A byte counts once for a process, however often the process maps it.
  claim every pid, usage in result.by_process {
    usage.resident == bytes_where(:ram, byte => maps(whole, pid, byte))
      and usage.swapped == bytes_where(:swap, byte => maps(whole, pid, byte))
  }

  // The shares add up exactly to the bytes that anybody maps.
  claim every figure: Figure {
    result.total.of(figure) == result.by_process.values().sum(usage => usage.of(figure))
  }

  claim result.total.proportional == bytes_where(:ram, byte => is_in_use(whole, byte))
  claim result.total.swap_share == bytes_where(:swap, byte => is_in_use(whole, byte))

  pids = capture.pids()
  (by_region, in_use) = charge_regions(edit capture)
  (by_process, total) = add_up(pids, capture.regions, by_region)
  proof {
    totals_are_in_use(whole, by_region, :proportional)
    totals_are_in_use(whole, by_region, :swap_share)
    aliases_count_once(whole)
    only_pids_matter(whole.regions, capture.regions, by_region)
  }

  if in_use != (Amount { ram: total.proportional, swap: total.swap_share }) {
    panic("the shares should add up to the bytes in use")
  }

  Survey { by_region, by_process, total, in_use }
}

// Also returns the bytes in use. The capture is left with only its mappings and its strays.
fn charge_regions(edit capture: Capture) -> (List<Usage>, Amount) {
  proved require capture.is_well_formed()
  claim are_right(old capture, result.0) and have_same_pids(old capture.regions, capture.regions)

  coverage = Coverage.for_singles_of(capture)
  spec all = Singles { capture, coverage, process_limit: page_usage.max_tallied_processes }
  found = page_usage.count(capture, coverage)
  var by_region = capture.regions.map(region => usage_of_singles(found, region))
  proof singles_are_charged(all, found, by_region)

  spec of_singles = by_region
  capture.keep_strays(found.strays)
  in_use = charge_mappings(capture, edit by_region).plus(found.in_use())
  proof {
    singles.strays_leave_the_rest(all, found.strays, capture)
    both_ways_add_up(all, capture, of_singles, by_region)
  }

  (by_region, in_use)
}

fn usage_of_singles(found: PageUsage, region: Region) -> Usage {
  claim is_of_stretches(result, found, region.first_stretch, region.end_stretch)

  var usage = Usage {}
  for stretch in region.first_stretch..region.end_stretch {
    usage.add_charge(:ram, found.charge(stretch, :ram))
    usage.add_charge(:swap, found.charge(stretch, :swap))
  }

  usage
}

// Returns each process's usage, and the total.
fn add_up(pids: [Pid], regions: [Region], by_region: [Usage]) -> (Map<Pid, Usage>, Usage) {
  claim every pid in pids { result.0.has(pid) }
  claim are_added_up(regions, by_region, by_region.size, result.0, result.1)

  var by_process = Map<Pid, Usage>(), total = Usage {}
  for index, pid in pids {
    invariant every done in 0..index { by_process.has(pids[done]) }
    invariant every _, usage in by_process { usage == Usage {} }

    by_process[pid] = Usage {}
  }

  for index, usage in by_region {
    invariant every pid in pids { by_process.has(pid) }
    invariant are_added_up(regions, by_region, index, by_process, total)

    by_process.get_or_insert(regions[index].pid, Usage {}).add(usage)
    total.add(usage)
  }

  (by_process, total)
}

// Returns the bytes in use.
fn charge_mappings(capture: Capture, edit by_region: List<Usage>) -> Amount {
  require by_region.size == capture.regions.size
  claim by_region.size == capture.regions.size
  claim every pid: Pid {
    every figure: Figure {
      charged(capture.regions, by_region, pid, figure)
        == charged(capture.regions, old by_region, pid, figure) + figure_of(capture, pid, figure)
    }
  }

  var walk = Walk(capture)
  loop {
    // Each process has been charged for just the bytes that the walk has given it.
    invariant identical(walk.capture, capture), has_charged(walk, old by_region, by_region)

    spec (before, earlier_charges) = (walk, by_region)
    piece = walk.next() else {
      proof everything_is_given(before)
      return walk.in_use()
    }

    by_region[piece.region].add_charge(piece.store(), charge_for(piece))
    proof piece_is_charged(before, piece, walk, old by_region, earlier_charges, by_region)
  }
}
