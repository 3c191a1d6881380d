// Why the figures of a release count just the bytes that have each outcome.
part of release

import ../capture { Mapping, regions_gain }
import ./counting { bytes_below, bytes_of_frame }
import ./passes { are_spans_of, has_met }
import ./singles
import ../zones

// First, the marks say who maps each byte.

// This is `Closing.counts` for what comes before mapping `index` of region `number`.
spec fn has_counted(closing: Closing, number: Int, index: Int, byte: Int) -> Bool {
  opaque
  any earlier, region in closing.capture.regions {
    closing.counts_region(region) and any at in region.first_mapping..region.end_mapping {
      (earlier < number or (earlier == number and at < index))
        and at < closing.capture.mappings.size
        and covers(closing.capture.mappings[at], byte)
    }
  }
}

spec fn is_mark_up_to(closing: Closing, mark: Mark, byte: Int, number: Int, index: Int) -> Bool {
  opaque
  is_kept = any pid: Pid {
    any bits: PageBits {
      not closing.group.has(pid) and has_met(closing.capture, number, index, pid, byte, bits)
    }
  }

  has_page = any pid: Pid {
    any bits: PageBits {
      bits == mark.page_bits
        and closing.group.has(pid)
        and has_met(closing.capture, number, index, pid, byte, bits)
    }
  }

  has_larger = any pid: Pid {
    any bits: PageBits {
      bits > mark.page_bits
        and closing.group.has(pid)
        and has_met(closing.capture, number, index, pid, byte, bits)
    }
  }

  mark.is_kept() == is_kept
    and (mark.page_bits == 0 or has_page)
    and not has_larger
    and mark.is_counted() == has_counted(closing, number, index, byte)
}

spec fn are_marked_up_to(
  closing: Closing,
  spans: Spans,
  marks: [Mark],
  number: Int,
  index: Int,
) -> Bool {
  marks.size == spans.count() and every span, mark in marks {
    every byte: Location {
      if spans.holds(span, byte) { is_mark_up_to(closing, mark, byte, number, index) }
    }
  }
}

spec fn is_mark(closing: Closing, mark: Mark, byte: Int) -> Bool {
  mark.is_kept() == closing.survivor_maps(byte)
    and mark.is_counted() == closing.counts(byte)
    and (mark.page_bits > 0 or not mark.is_counted())
    and (mark.page_bits > 0) == closing.group_maps(byte)
    and (mark.page_bits == 0
      or (mark.page_bits >= 12 and closing.group_has_page(byte, mark.page_bits)))
    and every bits: PageBits {
      bits <= mark.page_bits or not closing.group_has_page(byte, bits)
    }
}

spec fn are_marked(closing: Closing, spans: Spans, marks: [Mark]) -> Bool {
  are_spans_of(closing.capture, spans)
    and marks.size == spans.count()
    and every span, mark in marks {
      every byte: Location {
        if spans.holds(span, byte) { is_mark(closing, mark, byte) }
      }
    }
}

proof fn region_starts(closing: Closing, spans: Spans, marks: [Mark], number: Size) {
  require number < closing.capture.regions.size, are_marked_up_to(closing, spans, marks, number, 0)

  spec first = closing.capture.regions[number].first_mapping
  claim are_marked_up_to(closing, spans, marks, number, first)
}

proof fn region_ends(closing: Closing, spans: Spans, marks: [Mark], number: Size) {
  require number < closing.capture.regions.size

  spec end = closing.capture.regions[number].end_mapping

  require are_marked_up_to(closing, spans, marks, number, end)

  claim are_marked_up_to(closing, spans, marks, number + 1, 0)
}

proof fn role_bits_are_separate(mark: Mark, role: Role, page_bits: PageBits) {
  claim mark.with_page(role, page_bits).is_kept() == (mark.is_kept() or role is :surviving)
  claim mark.with_page(role, page_bits).is_counted() == (mark.is_counted() or role is :counted)
}

proof fn byte_is_marked(
  closing: Closing,
  was: Mark,
  now: Mark,
  byte: Location,
  number: Size,
  index: Size,
) {
  require number < closing.capture.regions.size, index < closing.capture.mappings.size

  spec region = closing.capture.regions[number]
  spec mapping = closing.capture.mappings[index]
  spec role = closing.scope.role_of(region, closing.group)

  require region.first_mapping <= index < region.end_mapping
  require is_mark_up_to(closing, was, byte, number, index)
  require now == if covers(mapping, byte) { was.with_page(role, mapping.page_bits) } else { was }

  claim is_mark_up_to(closing, now, byte, number, index + 1)

  passes.meets_a_mapping(closing.capture, number, index, byte)
  role_bits_are_separate(was, role, mapping.page_bits)
  prove has_counted(closing, number, index + 1, byte)
    == (has_counted(closing, number, index, byte) or (role is :counted and covers(mapping, byte)))
  if covers(mapping, byte) {
    if closing.group.has(region.pid) {
      prove now.page_bits == max(was.page_bits, mapping.page_bits)
        and now.is_kept() == was.is_kept()
    } else {
      prove now.page_bits == was.page_bits and now.is_kept()
    }
  }
}

proof fn mapping_is_marked(
  closing: Closing,
  spans: Spans,
  before: [Mark],
  marks: [Mark],
  number: Size,
  index: Size,
  first: Size,
  end: Size,
) {
  require number < closing.capture.regions.size,
    index < closing.capture.mappings.size,
    first < end < spans.edges.size

  spec region = closing.capture.regions[number]
  spec mapping = closing.capture.mappings[index]

  require region.first_mapping <= index < region.end_mapping, are_spans_of(closing.capture, spans)
  require spans.edges[first] == mapping.location, spans.edges[end] == mapping.end()
  require are_marked_up_to(closing, spans, before, number, index), marks.size == before.size
  require every span, mark in before {
    marks[span]
      == if first <= span < end {
        mark.with_page(closing.scope.role_of(region, closing.group), mapping.page_bits)
      } else {
        mark
      }
  }

  claim are_marked_up_to(closing, spans, marks, number, index + 1)

  prove every span, mark in marks {
    every byte: Location {
      if spans.holds(span, byte) { is_mark_up_to(closing, mark, byte, number, index + 1) }
    }
  } by {
    byte_is_marked(closing, before[span], mark, byte, number, index)
  }
}

proof fn all_are_marked(closing: Closing, spans: Spans, marks: [Mark]) {
  require are_spans_of(closing.capture, spans)
  require are_marked_up_to(closing, spans, marks, closing.capture.regions.size, 0)
  claim are_marked(closing, spans, marks)

  prove every byte: Location {
    every mark: Mark {
      if is_mark_up_to(closing, mark, byte, closing.capture.regions.size, 0) {
        is_mark(closing, mark, byte)
      }
    }
  } by {
    passes.meets_everything(closing.capture, byte)
    prove has_counted(closing, closing.capture.regions.size, 0, byte) == closing.counts(byte)
    prove closing.group_maps(byte) or not closing.counts(byte)
  }
}

// Then the sweep counts each outcome, from the lowest byte up.

spec fn is_swept(closing: Closing, release: Release, limit: Int) -> Bool {
  opaque
  every store: Store {
    every outcome: Outcome {
      outcome is :unaffected
        or release.bytes(store, outcome)
          == bytes_below(store, limit, byte => closing.counted_as(byte) == outcome)
    }
  }
}

// Whether `start` is just after the last byte below `limit` that a survivor maps.
spec fn is_unkept_since(closing: Closing, start: Int, limit: Int) -> Bool {
  opaque
  start <= limit
    and (start == 0 or closing.survivor_maps(start - 1))
    and every byte in start..limit { not closing.survivor_maps(byte) }
}

spec fn ends_unkept(spans: Spans, marks: [Mark], span: Size, kept: Size, end: Int) -> Bool {
  kept <= marks.size
    and (every later in span..kept { not marks[later].is_kept() })
    and if kept == marks.size {
      end == 2 * physical_limit
    } else {
      marks[kept].is_kept() and spans.edges.get(kept) == end
    }
}

// How many of a span's bytes `add_span` gives this outcome.
spec fn bytes_of_span(extent: Extent, mark: Mark, unkept: Extent, outcome: Outcome) -> Int {
  size = extent.end - extent.start
  if not mark.is_counted() { return 0 }
  if mark.is_kept() {
    return if outcome is :shared { size } else { 0 }
  }

  freed = releasable_part(extent, 1 << mark.page_bits, unkept)
  match outcome {
    :released => freed.end - freed.start
    :pinned => size - (freed.end - freed.start)
    else => 0
  }
}

spec fn adds_span(
  before: Release,
  after: Release,
  extent: Extent,
  mark: Mark,
  unkept: Extent,
) -> Bool {
  every store: Store {
    every outcome: Outcome {
      after.bytes(store, outcome) - before.bytes(store, outcome)
        == if store == store_of(extent.start) {
          bytes_of_span(extent, mark, unkept, outcome)
        } else {
          0
        }
    }
  }
}

proof fn only_spans_are_mapped(capture: Capture, spans: Spans, byte: Int) {
  require are_spans_of(capture, spans)
  require spans.edges.is_empty() or byte < spans.edges[0] or byte >= spans.edges[spans.count()]
  claim every pid: Pid { not ownership.maps(capture, pid, byte) }
}

proof fn sweep_starts(closing: Closing, spans: Spans) {
  require are_spans_of(closing.capture, spans)

  spec first = spans.edges.get(0) else 0
  claim is_swept(closing, Release {}, first), is_unkept_since(closing, 0, first)

  prove every byte in 0..first {
    closing.counted_as(byte) is :unaffected and not closing.survivor_maps(byte)
  }
}

proof fn sweep_ends(closing: Closing, spans: Spans, release: Release) {
  spec last = spans.edges.get(spans.count()) else 0

  require are_spans_of(closing.capture, spans), is_swept(closing, release, last)

  claim release.is_right_in_scope(closing)

  prove every byte in last..2 * physical_limit { closing.counted_as(byte) is :unaffected } by {
    only_spans_are_mapped(closing.capture, spans, byte)
  }
}

// Whether no survivor maps any of the extent, and it can't be made longer.
spec fn is_unkept(closing: Closing, unkept: Extent) -> Bool {
  is_unkept_since(closing, unkept.start, unkept.end)
    and (unkept.end == 2 * physical_limit or closing.survivor_maps(unkept.end))
}

proof fn unkept_is_found(
  closing: Closing,
  spans: Spans,
  marks: [Mark],
  span: Size,
  kept: Size,
  unkept: Extent,
) {
  require are_marked(closing, spans, marks), marks.size > 0, span <= kept
  require ends_unkept(spans, marks, span, kept, unkept.end)
  require is_unkept_since(closing, unkept.start, spans.edges[span])
  decreases kept - span
  claim is_unkept(closing, unkept),
    unkept.start <= spans.edges[span],
    spans.edges[kept] <= unkept.end

  if span < kept {
    unkept_is_found(closing, spans, marks, span + 1, kept, unkept)
  }
}

proof fn held_unless_inside(closing: Closing, unkept: Extent, byte: Location, bits: PageBits) {
  require is_unkept(closing, unkept), unkept.start <= byte < unkept.end
  claim closing.is_held(byte, bits) == not is_page_inside(byte, 1 << bits, unkept)
}

proof fn largest_page_decides(closing: Closing, mark: Mark, unkept: Extent, byte: Location) {
  require is_mark(closing, mark, byte), mark.page_bits > 0, not mark.is_kept()
  require is_unkept(closing, unkept), unkept.start <= byte < unkept.end
  claim closing.outcome_of(byte)
    == if is_page_inside(byte, 1 << mark.page_bits, unkept) { :released } else { :pinned }

  held_unless_inside(closing, unkept, byte, mark.page_bits)
  prove every bits: PageBits {
    every other: Location {
      if bits <= mark.page_bits and other >> bits == byte >> bits {
        other >> mark.page_bits == byte >> mark.page_bits
      }
    }
  }
}

proof fn span_is_counted(
  closing: Closing,
  extent: Extent,
  mark: Mark,
  unkept: Extent,
  outcome: Outcome,
) {
  require extent.start < extent.end, outcome is not :unaffected
  require every byte in extent.start..extent.end { is_mark(closing, mark, byte) }
  require mark.is_kept()
    or (is_unkept(closing, unkept) and unkept.start <= extent.start and extent.end <= unkept.end)

  spec bytes = range_list(extent.start, extent.end)
  claim bytes.count(byte => closing.counted_as(byte) == outcome)
    == bytes_of_span(extent, mark, unkept, outcome)

  if mark.is_counted() and mark.is_kept() {
    prove every byte in extent.start..extent.end { closing.counted_as(byte) is :shared }
  } else if mark.is_counted() {
    freed = releasable_part(extent, 1 << mark.page_bits, unkept)
    prove every byte in extent.start..extent.end {
      closing.counted_as(byte) == if freed.start <= byte < freed.end { :released } else { :pinned }
    } by {
      largest_page_decides(closing, mark, unkept, byte)
    }

    counting.count_of_extent(
      extent.start,
      extent.end,
      freed.start,
      freed.end,
      byte => closing.counted_as(byte) == :released,
    )
    prove bytes.count(byte => closing.counted_as(byte) == :released)
        + bytes.count(byte => closing.counted_as(byte) == :pinned)
      == bytes.size
  }
}

proof fn sweep_goes_on(
  closing: Closing,
  spans: Spans,
  marks: [Mark],
  span: Size,
  kept: Size,
  unkept: Extent,
  before: Release,
  after: Release,
) {
  require are_marked(closing, spans, marks), span < marks.size

  spec extent = Extent { start: spans.edges[span], end: spans.edges[span + 1] }
  spec mark = marks[span]

  require mark.is_kept() or (span < kept and ends_unkept(spans, marks, span, kept, unkept.end))
  require mark.is_kept() or is_unkept_since(closing, unkept.start, extent.start)
  require is_swept(closing, before, extent.start), adds_span(before, after, extent, mark, unkept)

  claim is_swept(closing, after, extent.end)

  if not mark.is_kept() { unkept_is_found(closing, spans, marks, span, kept, unkept) }

  if mark.is_counted() { mapped_span_is_in_one_store(closing.capture, spans, span) }

  prove every store: Store {
    every outcome: Outcome {
      if outcome is not :unaffected {
        after.bytes(store, outcome)
          == bytes_below(store, extent.end, byte => closing.counted_as(byte) == outcome)
      }
    }
  } by {
    span_is_counted(closing, extent, mark, unkept, outcome)
    counting.count_goes_on(
      store,
      extent.start,
      extent.end,
      byte => closing.counted_as(byte) == outcome,
    )
  }
}

proof fn mapped_span_is_in_one_store(capture: Capture, spans: Spans, span: Size) {
  require are_spans_of(capture, spans), span < spans.count()
  require any pid: Pid { ownership.maps(capture, pid, spans.edges[span]) }
  claim not spans.edges[span] < physical_limit < spans.edges[span + 1]
}

// Last, each byte is counted either in its zone or among the mappings, and never in both.

proof fn page_is_in_mapping(mapping: capture.Mapping, byte: Location, other: Location) {
  require covers(mapping, byte), other >> mapping.page_bits == byte >> mapping.page_bits
  claim covers(mapping, other)
}

// A page that has a byte outside the zones has none in them, so the same survivors hold it.
proof fn outcome_is_left(job: Job, rest: Capture, byte: Location) {
  spec whole = job.closing()
  spec left = Closing { ..whole, capture: rest }

  require job.singles().leaves(rest)

  claim left.outcome_of(byte)
    == if job.singles().is_in_zone(byte) { :unaffected } else { whole.outcome_of(byte) }

  singles.rest_maps(job.singles(), rest)
  if not job.singles().is_in_zone(byte) {
    prove every bits: PageBits {
      every other: Location {
        if whole.group_has_page(byte, bits) and other >> bits == byte >> bits {
          not job.singles().is_in_zone(other)
        }
      }
    } by {
      prove every mapping in job.capture.mappings {
        if covers(mapping, byte) and mapping.page_bits == bits { covers(mapping, other) }
      } by {
        page_is_in_mapping(mapping, byte, other)
      }
    }
  }
}

// Whether `rest` has just the memory that isn't counted in zones, in the regions that had it.
spec fn leaves(job: Job, rest: Capture) -> Bool {
  whole = job.closing()
  job.capture.is_well_formed() and job.singles().leaves(rest) and every byte: Location {
    Closing { ..whole, capture: rest }.counts(byte)
      == (whole.counts(byte) and not job.singles().is_in_zone(byte))
  }
}

proof fn strays_stay_counted(job: Job, strays: [capture.Stray], rest: Capture) {
  require job.capture.is_well_formed(), job.singles().leaves(rest), rest.blocks.is_empty()
  require job.are_strays(strays, 0, pages.frame_count), regions_gain(job.capture, rest, strays)
  claim leaves(job, rest)

  prove every index, region in job.capture.regions {
    every byte: Location {
      ownership.region_maps(rest, rest.regions[index], byte)
        == (ownership.region_maps(job.capture, region, byte) and not job.singles().is_in_zone(byte))
    }
  } by {
    prove every stray in strays {
      covers(stray.mapping(), byte) == is_on_frame(stray.frame, byte)
        and (rest.region_has(rest.regions[index], stray.mapping())
          or not region.has_stretch(stray.stretch))
    }
  }
}

proof fn counted_in_zone(job: Job, rest: Capture, frame: Frame, byte: Location) {
  spec whole = job.closing()

  require leaves(job, rest), is_on_frame(frame, byte), not job.singles().is_stray(frame)

  claim whole.counts(byte) == any stretch: Size {
    page_release.is_counted(whole, stretch) and job.capture.stretch_has(stretch, frame)
  }

  claim whole.group_maps(byte) or not whole.counts(byte)

  singles.zone_maps(job.singles(), rest, frame, byte)

  prove every region in job.capture.regions {
    if ownership.region_maps(job.capture, region, byte) { job.singles().has(region.pid, frame) }
  }
}

proof fn outcome_in_zone(job: Job, rest: Capture, frame: Frame, byte: Location) {
  spec whole = job.closing()

  require leaves(job, rest), is_on_frame(frame, byte), not job.singles().is_stray(frame)

  claim whole.counted_as(byte) is not :pinned
  claim (whole.counted_as(byte) is :released) == (job.bytes_of(frame, store_of(byte), false) > 0)
  claim (whole.counted_as(byte) is :shared) == (job.bytes_of(frame, store_of(byte), true) > 0)

  singles.zone_maps(job.singles(), rest, frame, byte)
  counted_in_zone(job, rest, frame, byte)
  prove every other: Location {
    if other >> 12 == byte >> 12 { whole.survivor_maps(other) == whole.survivor_maps(byte) }
  } by {
    singles.zone_maps(job.singles(), rest, frame, other)
  }
}

spec fn bytes_in_zone(job: Job, frame: Int, store: Store, outcome: Outcome) -> Int {
  if outcome is :pinned { 0 } else { job.bytes_of(frame, store, outcome is :shared) }
}

proof fn frame_adds_up(job: Job, rest: Capture, frame: Frame, outcome: Outcome) {
  spec whole = job.closing()
  spec left = Closing { ..whole, capture: rest }
  spec in_zone = bytes_in_zone(job, frame, pages.store_of_frame(frame), outcome)

  require leaves(job, rest), outcome is not :unaffected

  claim bytes_of_frame(frame).count(byte => whole.counted_as(byte) == outcome)
    == bytes_of_frame(frame).count(byte => left.counted_as(byte) == outcome) + in_zone

  if job.singles().is_stray(frame) {
    prove every byte in bytes_of_frame(frame) {
      left.counted_as(byte) == whole.counted_as(byte)
    } by {
      outcome_is_left(job, rest, byte)
    }
  } else {
    prove every byte in bytes_of_frame(frame) {
      left.counted_as(byte) != outcome and (whole.counted_as(byte) == outcome) == (in_zone > 0)
    } by {
      outcome_in_zone(job, rest, frame, byte)
    }
  }
}

proof fn both_ways_add_up(
  job: Job,
  rest: Capture,
  found: PageRelease,
  mapped: Release,
  total: Release,
) {
  spec whole = job.closing()
  spec left = Closing { ..whole, capture: rest }

  require leaves(job, rest), found.is_of(job, 0, pages.frame_count), mapped.is_right_in_scope(left)
  require total.pinned == mapped.pinned and every store: Store {
    total.released.of(store) == mapped.released.of(store) + found.released.of(store)
      and total.shared.of(store) == mapped.shared.of(store) + found.shared.of(store)
  }

  claim total.is_right_in_scope(whole)

  prove every store: Store {
    every outcome: Outcome {
      if outcome is not :unaffected {
        total.bytes(store, outcome) == whole.counted_bytes(store, outcome)
      }
    }
  } by {
    prove total.bytes(store, outcome) - mapped.bytes(store, outcome)
      == range_list(0, pages.frame_count).sum(frame => bytes_in_zone(job, frame, store, outcome))

    outcome_adds_up(job, rest, store, outcome)
  }
}

proof fn outcome_adds_up(job: Job, rest: Capture, store: Store, outcome: Outcome) {
  spec whole = job.closing()
  spec left = Closing { ..whole, capture: rest }

  require leaves(job, rest), outcome is not :unaffected

  claim whole.counted_bytes(store, outcome)
    == left.counted_bytes(store, outcome)
      + range_list(0, pages.frame_count).sum(frame => bytes_in_zone(job, frame, store, outcome))

  prove every frame: Frame {
    more = bytes_of_frame(frame).count(byte => whole.counted_as(byte) == outcome)
      - bytes_of_frame(frame).count(byte => left.counted_as(byte) == outcome)
    bytes_in_zone(job, frame, store, outcome)
      == if pages.store_of_frame(frame) == store { more } else { 0 }
  } by {
    frame_adds_up(job, rest, frame, outcome)
  }

  prove every byte in store.base + (1 << 40)..store.base + physical_limit {
    left.counted_as(byte) == whole.counted_as(byte)
  } by {
    outcome_is_left(job, rest, byte)
  }

  counting.frames_add_up(
    store,
    byte => whole.counted_as(byte) == outcome,
    byte => left.counted_as(byte) == outcome,
    frame => bytes_in_zone(job, frame, store, outcome),
  )
}

proof fn nothing_in_use_is_released(closing: Closing, release: Release) {
  require release.is_right_in_scope(closing)
  claim every store: Store {
    release.bytes(store, :released)
      <= bytes_where(store, byte => closing.group_maps(byte) and not closing.survivor_maps(byte))
  }
}

// Whatever a process maps is in one of its regions.
proof fn byte_is_in_a_region(capture: Capture, pid: Pid, byte: Location) {
  require capture.is_well_formed()
  claim if ownership.maps(capture, pid, byte) {
    any region in capture.regions {
      region.pid == pid and ownership.region_maps(capture, region, byte)
    }
  }

  prove every frame: Frame {
    if zones.has_page(capture.blocks, pid, frame) {
      any region in capture.regions {
        any stretch: Size {
          region.pid == pid and region.has_stretch(stretch) and capture.stretch_has(stretch, frame)
        }
      }
    }
  } by {
    capture.pages_are_in_stretches(pid, frame)
  }
}

proof fn scope_only_narrows(closing: Closing, release: Release) {
  spec whole = Closing { ..closing, scope: :everything }
  spec has_all = every region in closing.capture.regions { closing.scope.has(region) }

  require closing.capture.is_well_formed(), release.is_right_in_scope(closing)

  claim if has_all { release.is_right(whole) }
  claim every store: Store {
    every outcome: Outcome {
      outcome is :unaffected or release.bytes(store, outcome) <= whole.bytes(store, outcome)
    }
  }

  prove every byte: Location { closing.outcome_of(byte) == whole.outcome_of(byte) }
  if has_all {
    prove every byte: Location {
      every pid: Pid {
        if closing.group.has(pid) and ownership.maps(closing.capture, pid, byte) {
          closing.counts(byte)
        }
      }
    } by {
      byte_is_in_a_region(closing.capture, pid, byte)
    }

    prove every byte: Location { closing.counted_as(byte) == whole.outcome_of(byte) }
  }
}
