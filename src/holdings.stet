// Divides a capture's RAM into lots, by which processes hold it.
//
// A process *holds* a byte if it maps any part of the largest page that the byte is in. Pages are
// aligned, so that page contains all the others that are there, and `close` releases the byte just
// if all of its holders are in the group.
import ./capture { Capture, Mapping, Stray, stretch_of }
import ./counting_sort { sort_by_small_key }
import ./coverage { Coverage, no_process_limit }
import ./lots { Lot }
import ./spans { Spans }
import ./sweeps { usual_band_count }
import ./units { Location, Pid, min_page_size, store_of }
import ./zones { Zone, slot_count }

// The candidates are numbered first, in order of pid. RAM that two of the other processes hold is
// left out, since `free` never asks about closing two of those.
pub data Holdings { pids: List<Pid>, lots: List<Lot> }

pub fn Holdings.new(take capture: Capture, candidates: Set<Pid>) -> Holdings {
  require capture.has_sorted_its_pages()
  claim result.pids.size >= candidates.size
  claim every pid: Pid {
    result.pids[..candidates.size].has(pid) == candidates.has(pid)
  }

  pids = candidates.keys().sorted() + capture.pids().filter(pid => not candidates.has(pid))
  var numbers = Map<Pid, u32>()
  for number, pid in pids { numbers[pid] = u32(number) }

  var ledger = Ledger { candidate_count: candidates.size }
  strays = ledger.add_single_pages(capture, numbers)
  capture.keep_strays(strays)
  ledger.add_edges(edges_of(capture, numbers), pids.size)
  Holdings { pids, lots: ledger.into_lots() }
}

fn number_in(numbers: Map<Pid, u32>, pid: Pid) -> u32 {
  numbers.get(pid) else panic("every process has a number")
}

// Adds up the RAM that has the same holders.
type Ledger { candidate_count: Size, bytes: Map<List<u32>, Size> = Map() }

// The holders are in rising order, so any that aren't candidates come last.
fn Ledger.add(edit self, holders: List<u32>, bytes: Size) {
  if holders.is_empty() { return }
  if holders.get(holders.size - 2) is some(number) and number >= @candidate_count { return }
  @bytes.get_or_insert(holders, 0) += bytes
}

fn Ledger.into_lots(take self) -> List<Lot> {
  var found = List<Lot>()
  for holders, bytes in take @bytes { found.push(Lot { holders, bytes }) }
  found
}

// Returns the strays in order of stretch, and leaves them out of the ledger.
fn Ledger.add_single_pages(edit self, capture: Capture, numbers: Map<Pid, u32>) -> List<Stray> {
  (coverage, candidate_count) = (Coverage.for_singles_of(capture), @candidate_count)
  owners = capture.blocks.map(block => number_in(numbers, block.pid))
  swept = sweeps.by_band(capture, usual_band_count, band => {
    var part = Ledger { candidate_count }, strays = List<Stray>()
    if band.store() is :swap { return (part, strays) }  // Lots are only of RAM.

    for zone in band.zones(capture.blocks) {
      if not zone.segments.is_empty() {
        part.add_zone(capture, coverage, owners, zone, edit strays)
      }
    }

    (part, strays)
  })

  for part in take swept.parts {
    for holders, bytes in part.bytes { @add(holders, bytes) }
  }

  swept.strays
}

data SinglePage { slot: u16, holder: u32 }

// `owners` has the number of each block's process.
fn Ledger.add_zone(
  edit self,
  capture: Capture,
  coverage: Coverage,
  owners: [u32],
  zone: Zone,
  edit strays: List<Stray>,
) {
  var is_stray = [false; slot_count], pages = List<SinglePage>()
  coverage.mark(zone, no_process_limit, edit is_stray, true)
  for segment in zone.segments.sorted_by(each => owners[each.block]) {
    block = capture.blocks[segment.block]
    for at, slot in segment.slots_in(block) {
      if is_stray[slot] {
        strays.push(capture.stray(stretch_of(block, segment.start + at), zone.first_frame + slot))
      } else {
        pages.push(SinglePage { slot, holder: owners[segment.block] })
      }
    }
  }

  // The sort is stable, so a slot's holders are still in order, with any aliases side by side.
  sort_by_small_key(edit pages, slot_count, page => page.slot)
  var holders = List<u32>()
  for index, page in pages {
    if holders.last() != page.holder { holders.push(page.holder) }
    if pages.get(index + 1)?.slot != page.slot {
      @add(holders, min_page_size)
      holders.clear()
    }
  }
}

// Where the RAM that one mapping holds starts or ends.
data Edge { location: Location, holder: u32, is_start: Bool }

// Returns them in order of location. A mapping holds the whole of any page that its ends are in.
fn edges_of(capture: Capture, numbers: Map<Pid, u32>) -> List<Edge> {
  spans = Spans(capture.mappings)
  page_bits = largest_pages(capture.mappings, spans)
  var edges = List<Edge>()
  for region in capture.regions {
    holder = number_in(numbers, region.pid)
    for index in region.first_mapping..region.end_mapping {
      mapping = capture.mappings[index]
      if store_of(mapping.location) is :swap { continue }

      spans.prefetch_after(index, page_bits)
      (first, end) = spans.range_of(capture.mappings, index)
      low = mapping.location.round_down(1 << page_bits[first])
      high = mapping.end().round_up(1 << page_bits[end - 1])
      edges.push(Edge { location: low, holder, is_start: true })
      edges.push(Edge { location: high, holder, is_start: false })
    }
  }

  edges.sort_by_int(edge => edge.location)
  edges
}

// Returns the page_bits of the largest page at each span.
fn largest_pages(mappings: [Mapping], spans: Spans) -> List<u8> {
  proved require spans.fit(mappings)

  var page_bits = List.filled(spans.count(), u8(0))
  for index, mapping in mappings {
    spans.prefetch_after(index, page_bits)
    (first, end) = spans.range_of(mappings, index)
    for edit bits in page_bits[first..end] { bits = max(bits, mapping.page_bits) }
  }

  page_bits
}

fn Ledger.add_edges(edit self, edges: [Edge], process_count: Size) {
  // A process may hold the same RAM by several mappings, and is a holder until the last one ends.
  var depths = List.filled(process_count, 0), holders = List<u32>()
  for index, edge in edges {
    depths[edge.holder] += if edge.is_start { 1 } else { -1 }
    at = holders.partition_point(holder => holder < edge.holder)
    if holders.get(at) != edge.holder { holders.insert(at, edge.holder) }

    if edges.get(index + 1) is some(next) and next.location > edge.location {
      holders.retain(holder => depths[holder] > 0)
      @add(holders, next.location - edge.location)
    }
  }
}
