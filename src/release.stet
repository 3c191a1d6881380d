// Works out what closing a group of processes would release.
import ./capture { Amount, Capture, Location, Pid, store_of }
import ./page_release
import ./spans { Spans }

// These three divide up the memory that the group maps.
pub data Release {
  released: Amount = Amount {},
  shared: Amount = Amount {},  // a process outside the group maps it too
  pinned: Amount = Amount {},  // it's the rest of a large page that has a shared part
}

pub fn Release.mapped(self) -> Amount { @released.plus(@shared).plus(@pinned) }

type Mark {
  page_bits: u8 = 0,      // of the largest page that the group has here, or 0 if it has none
  is_kept: Bool = false,  // whether a process outside the group maps the span
}

data Extent { start: Location, end: Location }

pub fn if_closed(take capture: Capture, group: Set<Pid>) -> Release {
  singles = page_release.if_closed(capture, group)
  capture.keep_strays(singles.strays)
  rest = release_of_mappings(capture, group)
  Release {
    released: rest.released.plus(singles.released),
    shared: rest.shared.plus(singles.shared),
    pinned: rest.pinned,
  }
}

// This takes one pass over the mappings, and then sweeps the spans.
fn release_of_mappings(capture: Capture, group: Set<Pid>) -> Release {
  spans = Spans(capture.mappings)
  marks = mark_spans(capture, spans, group)
  var release = Release {}

  // `unkept` is the stretch around the span that no survivor maps. It ends at span `next_kept`.
  var unkept = Extent { start: 0, end: 0 }, next_kept = 0
  for span, mark in marks {
    extent = Extent { start: spans.edges[span], end: spans.edges[span + 1] }
    size = extent.end - extent.start
    store = store_of(extent.start)
    if mark.is_kept {
      if mark.page_bits > 0 { release.shared.add(store, size) }
      continue
    }

    if span >= next_kept {
      next_kept = span + (marks[span..].find_where(later => later.is_kept) else marks.size - span)
      unkept = Extent { start: extent.start, end: spans.edges[next_kept] }
    }

    if mark.page_bits > 0 {
      freed = releasable_part(extent, 1 << mark.page_bits, unkept)
      release.released.add(store, freed.end - freed.start)
      release.pinned.add(store, size - (freed.end - freed.start))
    }
  }

  release
}

// Pages are aligned, so the largest one at a span contains all the others that are there.
fn mark_spans(capture: Capture, spans: Spans, group: Set<Pid>) -> List<Mark> {
  var marks = List.filled(spans.count(), Mark {})
  for region in capture.regions {
    is_closing = group.has(region.pid)
    spans.visit(capture.mappings, region, edit marks, (mapping, edit mark) => {
      if is_closing {
        mark.page_bits = max(mark.page_bits, mapping.page_bits)
      } else {
        mark.is_kept = true
      }
    })
  }

  marks
}

// Returns the part of `extent` whose pages lie wholly inside `unkept`.
fn releasable_part(extent: Extent, page_size: Location, unkept: Extent) -> Extent {
  require page_size > 0
  claim result.start <= result.end
  claim every byte: Location {
    (result.start <= byte < result.end)
      == (extent.start <= byte < extent.end and is_page_inside(byte, page_size, unkept))
  }

  start = max(extent.start, unkept.start.round_up(page_size))
  end = min(extent.end, unkept.end.round_down(page_size))
  if start < end { Extent { start, end } } else { Extent { start: 0, end: 0 } }
}

spec fn is_page_inside(byte: Int, page_size: Int, extent: Extent) -> Bool {
  if page_size <= 0 { return false }
  page_start = byte / page_size * page_size
  extent.start <= page_start and page_start + page_size <= extent.end
}
