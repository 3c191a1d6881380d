part of release

import ./counting { bytes_below }
import ./passes { has_met }

// First, the marks say who maps each byte.

spec fn is_mark_up_to(closing: Closing, mark: Mark, byte: Int, number: Int, index: Int) -> Bool {
  opaque
  is_kept = any pid: Pid {
    any bits: PageBits {
      not closing.group.has(pid) and has_met(closing.capture, number, index, pid, byte, bits)
    }
  }

  has_page = any pid: Pid {
    any bits: PageBits {
      bits == mark.page_bits
        and closing.group.has(pid)
        and has_met(closing.capture, number, index, pid, byte, bits)
    }
  }

  has_larger = any pid: Pid {
    any bits: PageBits {
      bits > mark.page_bits
        and closing.group.has(pid)
        and has_met(closing.capture, number, index, pid, byte, bits)
    }
  }

  mark.is_kept == is_kept and (mark.page_bits == 0 or has_page) and not has_larger
}

spec fn are_marked_up_to(
  closing: Closing,
  spans: Spans,
  marks: [Mark],
  number: Int,
  index: Int,
) -> Bool {
  marks.size == spans.count() and every span, mark in marks {
    every byte: Location {
      if spans.holds(span, byte) { is_mark_up_to(closing, mark, byte, number, index) }
    }
  }
}

spec fn is_mark(closing: Closing, mark: Mark, byte: Int) -> Bool {
  mark.is_kept == closing.survivor_maps(byte)
    and (mark.page_bits > 0) == closing.group_maps(byte)
    and (mark.page_bits == 0
      or (mark.page_bits >= 12 and closing.group_has_page(byte, mark.page_bits)))
    and every bits: PageBits {
      bits <= mark.page_bits or not closing.group_has_page(byte, bits)
    }
}

spec fn are_marked(closing: Closing, spans: Spans, marks: [Mark]) -> Bool {
  spans.fit(closing.capture.mappings)
    and marks.size == spans.count()
    and every span, mark in marks {
      every byte: Location {
        if spans.holds(span, byte) { is_mark(closing, mark, byte) }
      }
    }
}

proof fn region_starts(closing: Closing, spans: Spans, marks: [Mark], number: Size) {
  require number < closing.capture.regions.size, are_marked_up_to(closing, spans, marks, number, 0)

  spec first = closing.capture.regions[number].first_mapping
  claim are_marked_up_to(closing, spans, marks, number, first)
}

proof fn region_ends(closing: Closing, spans: Spans, marks: [Mark], number: Size) {
  require number < closing.capture.regions.size

  spec end = closing.capture.regions[number].end_mapping

  require are_marked_up_to(closing, spans, marks, number, end)

  claim are_marked_up_to(closing, spans, marks, number + 1, 0)

  prove every byte: Location {
    every mark: Mark {
      if is_mark_up_to(closing, mark, byte, number, end) {
        is_mark_up_to(closing, mark, byte, number + 1, 0)
      }
    }
  }
}

proof fn mapping_is_marked(
  closing: Closing,
  spans: Spans,
  before: [Mark],
  marks: [Mark],
  number: Size,
  index: Size,
  first: Size,
  end: Size,
) {
  require number < closing.capture.regions.size,
    index < closing.capture.mappings.size,
    first < end < spans.edges.size

  spec region = closing.capture.regions[number]
  spec mapping = closing.capture.mappings[index]

  require region.first_mapping <= index < region.end_mapping, spans.fit(closing.capture.mappings)
  require spans.edges[first] == mapping.location, spans.edges[end] == mapping.end()
  require are_marked_up_to(closing, spans, before, number, index), marks.size == before.size
  require every span, mark in before {
    marks[span]
      == if first <= span < end {
        mark.with_page(closing.group.has(region.pid), mapping.page_bits)
      } else {
        mark
      }
  }

  claim are_marked_up_to(closing, spans, marks, number, index + 1)

  prove every span, mark in marks {
    every byte: Location {
      if spans.holds(span, byte) { is_mark_up_to(closing, mark, byte, number, index + 1) }
    }
  } by {
    prove covers(mapping, byte) == (first <= span < end)
    prove is_mark_up_to(closing, before[span], byte, number, index)
    passes.meets_a_mapping(closing.capture, number, index, byte)
  }
}

proof fn all_are_marked(closing: Closing, spans: Spans, marks: [Mark]) {
  require spans.fit(closing.capture.mappings)
  require are_marked_up_to(closing, spans, marks, closing.capture.regions.size, 0)
  claim are_marked(closing, spans, marks)

  prove every byte: Location {
    every mark: Mark {
      if is_mark_up_to(closing, mark, byte, closing.capture.regions.size, 0) {
        is_mark(closing, mark, byte)
      }
    }
  } by {
    passes.meets_everything(closing.capture, byte)
  }
}

// Then the sweep counts each outcome, from the lowest byte up.

spec fn is_swept(closing: Closing, release: Release, limit: Int) -> Bool {
  opaque
  every store: Store {
    every outcome: Outcome {
      outcome is :unaffected
        or release.bytes(store, outcome)
          == bytes_below(store, limit, byte => closing.outcome_of(byte) == outcome)
    }
  }
}

// Whether `start` is just after the last byte below `limit` that a survivor maps.
spec fn is_unkept_since(closing: Closing, start: Int, limit: Int) -> Bool {
  opaque
  start <= limit
    and (start == 0 or closing.survivor_maps(start - 1))
    and every byte in start..limit { not closing.survivor_maps(byte) }
}

spec fn ends_unkept(spans: Spans, marks: [Mark], span: Size, kept: Size, end: Int) -> Bool {
  kept <= marks.size
    and (every later in span..kept { not marks[later].is_kept })
    and if kept == marks.size {
      end == 2 * physical_limit
    } else {
      marks[kept].is_kept and spans.edges.get(kept) == end
    }
}

// How many of a span's bytes `add_span` gives this outcome.
spec fn bytes_of_span(extent: Extent, mark: Mark, unkept: Extent, outcome: Outcome) -> Int {
  size = extent.end - extent.start
  if mark.page_bits == 0 { return 0 }
  if mark.is_kept {
    return if outcome is :shared { size } else { 0 }
  }

  freed = releasable_part(extent, 1 << mark.page_bits, unkept)
  match outcome {
    :released => freed.end - freed.start
    :pinned => size - (freed.end - freed.start)
    else => 0
  }
}

spec fn adds_span(
  before: Release,
  after: Release,
  extent: Extent,
  mark: Mark,
  unkept: Extent,
) -> Bool {
  every store: Store {
    every outcome: Outcome {
      after.bytes(store, outcome) - before.bytes(store, outcome)
        == if store == store_of(extent.start) {
          bytes_of_span(extent, mark, unkept, outcome)
        } else {
          0
        }
    }
  }
}

proof fn only_spans_are_mapped(capture: Capture, spans: Spans, byte: Int) {
  require spans.fit(capture.mappings)
  require spans.edges.is_empty() or byte < spans.edges[0] or byte >= spans.edges[spans.count()]
  claim every pid: Pid { not ownership.maps(capture, pid, byte) }
}

proof fn sweep_starts(closing: Closing, spans: Spans) {
  require spans.fit(closing.capture.mappings)

  spec first = spans.edges.get(0) else 0
  claim is_swept(closing, Release {}, first), is_unkept_since(closing, 0, first)

  prove every byte in 0..first {
    closing.outcome_of(byte) is :unaffected and not closing.survivor_maps(byte)
  } by {
    only_spans_are_mapped(closing.capture, spans, byte)
  }
}

proof fn sweep_ends(closing: Closing, spans: Spans, release: Release) {
  spec last = spans.edges.get(spans.count()) else 0

  require spans.fit(closing.capture.mappings), is_swept(closing, release, last)

  claim release.is_right(closing)

  prove every byte in last..2 * physical_limit { closing.outcome_of(byte) is :unaffected } by {
    only_spans_are_mapped(closing.capture, spans, byte)
  }
}

// Whether no survivor maps any of the extent, and it can't be made longer.
spec fn is_unkept(closing: Closing, unkept: Extent) -> Bool {
  is_unkept_since(closing, unkept.start, unkept.end)
    and (unkept.end == 2 * physical_limit or closing.survivor_maps(unkept.end))
}

proof fn unkept_is_found(
  closing: Closing,
  spans: Spans,
  marks: [Mark],
  span: Size,
  kept: Size,
  unkept: Extent,
) {
  require are_marked(closing, spans, marks), marks.size > 0, span <= kept
  require ends_unkept(spans, marks, span, kept, unkept.end)
  require is_unkept_since(closing, unkept.start, spans.edges[span])
  decreases kept - span
  claim is_unkept(closing, unkept),
    unkept.start <= spans.edges[span],
    spans.edges[kept] <= unkept.end

  if span < kept {
    unkept_is_found(closing, spans, marks, span + 1, kept, unkept)
  } else if kept == marks.size {
    prove every byte in spans.edges[span]..unkept.end { not closing.survivor_maps(byte) }
  }
}

proof fn held_unless_inside(closing: Closing, unkept: Extent, byte: Location, bits: PageBits) {
  require is_unkept(closing, unkept), unkept.start <= byte < unkept.end
  claim closing.is_held(byte, bits) == not is_page_inside(byte, 1 << bits, unkept)
}

proof fn largest_page_decides(closing: Closing, mark: Mark, unkept: Extent, byte: Location) {
  require is_mark(closing, mark, byte), mark.page_bits > 0, not mark.is_kept
  require is_unkept(closing, unkept), unkept.start <= byte < unkept.end
  claim closing.outcome_of(byte)
    == if is_page_inside(byte, 1 << mark.page_bits, unkept) { :released } else { :pinned }

  held_unless_inside(closing, unkept, byte, mark.page_bits)
  prove every bits: PageBits {
    every other: Location {
      if bits <= mark.page_bits and other >> bits == byte >> bits {
        other >> mark.page_bits == byte >> mark.page_bits
      }
    }
  }
}

proof fn span_is_counted(
  closing: Closing,
  extent: Extent,
  mark: Mark,
  unkept: Extent,
  outcome: Outcome,
) {
  require extent.start < extent.end, outcome is not :unaffected
  require every byte in extent.start..extent.end { is_mark(closing, mark, byte) }
  require mark.is_kept
    or (is_unkept(closing, unkept) and unkept.start <= extent.start and extent.end <= unkept.end)

  spec bytes = range_list(extent.start, extent.end)
  claim bytes.count(byte => closing.outcome_of(byte) == outcome)
    == bytes_of_span(extent, mark, unkept, outcome)

  if mark.page_bits > 0 and mark.is_kept {
    prove every byte in extent.start..extent.end { closing.outcome_of(byte) is :shared }
  } else if mark.page_bits > 0 {
    freed = releasable_part(extent, 1 << mark.page_bits, unkept)
    prove every byte in extent.start..extent.end {
      closing.outcome_of(byte) == if freed.start <= byte < freed.end { :released } else { :pinned }
    } by {
      largest_page_decides(closing, mark, unkept, byte)
    }

    counting.count_of_extent(
      extent.start,
      extent.end,
      freed.start,
      freed.end,
      byte => closing.outcome_of(byte) == :released,
    )
    prove bytes.count(byte => closing.outcome_of(byte) == :released)
        + bytes.count(byte => closing.outcome_of(byte) == :pinned)
      == bytes.size
  }
}

proof fn sweep_goes_on(
  closing: Closing,
  spans: Spans,
  marks: [Mark],
  span: Size,
  kept: Size,
  unkept: Extent,
  before: Release,
  after: Release,
) {
  require are_marked(closing, spans, marks), span < marks.size

  spec extent = Extent { start: spans.edges[span], end: spans.edges[span + 1] }
  spec mark = marks[span]

  require mark.is_kept or (span < kept and ends_unkept(spans, marks, span, kept, unkept.end))
  require mark.is_kept or is_unkept_since(closing, unkept.start, extent.start)
  require is_swept(closing, before, extent.start), adds_span(before, after, extent, mark, unkept)

  claim is_swept(closing, after, extent.end)

  if not mark.is_kept { unkept_is_found(closing, spans, marks, span, kept, unkept) }

  if mark.page_bits > 0 { mapped_span_is_in_one_store(closing.capture, spans, span) }

  prove every store: Store {
    every outcome: Outcome {
      if outcome is not :unaffected {
        after.bytes(store, outcome)
          == bytes_below(store, extent.end, byte => closing.outcome_of(byte) == outcome)
      }
    }
  } by {
    span_is_counted(closing, extent, mark, unkept, outcome)
    counting.count_goes_on(
      store,
      extent.start,
      extent.end,
      byte => closing.outcome_of(byte) == outcome,
    )
  }
}

proof fn mapped_span_is_in_one_store(capture: Capture, spans: Spans, span: Size) {
  require spans.fit(capture.mappings), span < spans.count()
  require any pid: Pid { ownership.maps(capture, pid, spans.edges[span]) }
  claim not spans.edges[span] < physical_limit < spans.edges[span + 1]
}
