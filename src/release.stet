// Works out what closing a group of processes would release.
part proofs/release

import ./capture { Capture }
import ./coverage { Coverage }
import ./ownership { Closing, Outcome, bytes_where, covers }
import ./page_release { Job, PageRelease }
import ./pages { Frame, is_on_frame }
import ./scope { Role, Scope, by_group, by_survivor }
import ./spans { Spans }
import ./units { Amount, Location, PageBits, Pid, Store, physical_limit, store_of }

// These three divide up the memory that the group maps.
pub data Release {
  released: Amount = Amount {},
  shared: Amount = Amount {},  // a process outside the group maps it too
  pinned: Amount = Amount {},  // it's the rest of a large page that has a shared part
}

pub fn Release.mapped(self) -> Amount { @released.plus(@shared).plus(@pinned) }

type Mark {
  page_bits: u8 = 0,  // of the largest page that the group has here, or 0 if it has none
  role_bits: u8 = 0,  // of the regions that map the span. A Bool for each would slow the marking.
} where page_bits <= 52

inline fn Mark.is_kept(self) -> Bool { @role_bits & by_survivor != 0 }
inline fn Mark.is_counted(self) -> Bool { @role_bits & by_group != 0 }

data Extent { start: Location, end: Location }

// The whole group closes, whatever the scope is. That only chooses which bytes are counted.
pub fn if_closed(take capture: Capture, group: Set<Pid>, scope: Scope = :everything) -> Release {
  spec closing = Closing { capture: old capture, group, scope }
  require capture.has_sorted_its_pages()
  require scope is :everything or capture.has_tagged_its_pages()
  proved require capture.is_well_formed()

  // Each figure is exactly the number of counted bytes that have its outcome.
  claim result.is_right_in_scope(closing)

  // With no names, or with every name in the capture, that's all the bytes that have its outcome.
  claim if every region in closing.capture.regions { scope.has(region) } {
    result.is_right(Closing { capture: old capture, group })
  }

  // No choice of names puts more in a row than it has without them.
  claim every store: Store {
    every outcome: Outcome {
      outcome is :unaffected
        or result.bytes(store, outcome)
          <= Closing { capture: old capture, group }.bytes(store, outcome)
    }
  }

  // No more is called releasable than the memory whose users are all in the group.
  claim every store: Store {
    result.released.of(store)
      <= bytes_where(store, byte => closing.group_maps(byte) and not closing.survivor_maps(byte))
  }

  coverage = Coverage.for_singles_of(capture)
  spec job = Job { capture, coverage, group, scope }
  (found, strays) = page_release.if_closed(capture, coverage, group, scope)
  capture.keep_strays(strays)
  rest = release_of_mappings(capture, group, scope)
  proof {
    page_release.strays_are_of_their_processes(job, strays)
    singles.strays_leave_the_rest(job.singles(), strays, capture)
    strays_stay_counted(job, strays, capture)
  }

  release = Release {
    released: rest.released.plus(found.released),
    shared: rest.shared.plus(found.shared),
    pinned: rest.pinned,
  }

  proof both_ways_add_up(job, capture, found, rest, release)
  proof nothing_in_use_is_released(closing, release)
  proof scope_only_narrows(closing, release)
  release
}

pub spec fn Release.bytes(self, store: Store, outcome: Outcome) -> Int {
  match outcome {
    :unaffected => 0
    :released => @released.of(store)
    :shared => @shared.of(store)
    :pinned => @pinned.of(store)
  }
}

pub spec fn Release.is_right(self, closing: Closing) -> Bool {
  every store: Store {
    every outcome: Outcome {
      outcome is :unaffected or @bytes(store, outcome) == closing.bytes(store, outcome)
    }
  }
}

pub spec fn Release.is_right_in_scope(self, closing: Closing) -> Bool {
  every store: Store {
    every outcome: Outcome {
      outcome is :unaffected or @bytes(store, outcome) == closing.counted_bytes(store, outcome)
    }
  }
}

// This takes one pass over the mappings, and then sweeps the spans.
fn release_of_mappings(capture: Capture, group: Set<Pid>, scope: Scope) -> Release {
  spec closing = Closing { capture, group, scope }
  proved require capture.blocks.is_empty()
  claim result.is_right_in_scope(closing)

  spans = Spans(capture.mappings)
  marks = mark_spans(capture, spans, group, scope)
  var release = Release {}
  proof sweep_starts(closing, spans)

  // `unkept` is the extent around the span that no survivor maps. It ends at span `next_kept`.
  var unkept = Extent { start: 0, end: 0 }, next_kept: Size = 0
  for span, mark in marks {
    // The figures are right for all the bytes below this span.
    invariant is_swept(closing, release, spans.edges.get(span) else 0)
    invariant span >= next_kept or ends_unkept(spans, marks, span, next_kept, unkept.end)

    spec before = release
    extent = Extent { start: spans.edges[span], end: spans.edges[span + 1] }
    if mark.is_kept() {
      unkept.start = extent.end
    } else if span >= next_kept {
      (next_kept, unkept.end) = find_kept(spans, marks, span)
    }

    release.add_span(extent, mark, unkept)
    proof sweep_goes_on(closing, spans, marks, span, next_kept, unkept, before, release)
  }

  proof sweep_ends(closing, spans, release)
  release
}

// Returns the first span from this one on that a survivor maps, and where that starts.
fn find_kept(spans: Spans, marks: [Mark], span: Size) -> (Size, Location) {
  claim ends_unkept(spans, marks, span, result.0, result.1)

  for later in span..marks.size {
    if marks[later].is_kept() { return (later, spans.edges[later]) }
  }

  (marks.size, 2 * physical_limit)
}

inline fn Release.add_span(edit self, extent: Extent, mark: Mark, unkept: Extent) {
  claim adds_span(old self, self, extent, mark, unkept)

  if not mark.is_counted() { return }
  (store, size) = (store_of(extent.start), extent.end - extent.start)
  if mark.is_kept() {
    @shared.add(store, size)
  } else {
    freed = releasable_part(extent, 1 << mark.page_bits, unkept)
    @released.add(store, freed.end - freed.start)
    @pinned.add(store, size - (freed.end - freed.start))
  }
}

// Pages are aligned, so the largest one at a span contains all the others that are there.
fn mark_spans(capture: Capture, spans: Spans, group: Set<Pid>, scope: Scope) -> List<Mark> {
  spec closing = Closing { capture, group, scope }
  proved require are_spans_of(capture, spans)
  claim are_marked(closing, spans, result)

  var marks = List.filled(spans.count(), Mark {})
  for number, region in capture.regions {
    // The marks are right for the regions before this one.
    invariant are_marked_up_to(closing, spans, marks, number, 0)

    role = scope.role_of(region, group)
    proof region_starts(closing, spans, marks, number)
    for index in region.first_mapping..region.end_mapping {
      spec before = marks
      spans.prefetch_after(index, marks)
      (first, end) = spans.range_of(capture.mappings, index)
      mark_range(edit marks, first, end, role, capture.mappings[index].page_bits)
      proof mapping_is_marked(closing, spans, before, marks, number, index, first, end)
    }

    proof region_ends(closing, spans, marks, number)
  }

  proof all_are_marked(closing, spans, marks)
  marks
}

inline fn mark_range(edit marks: [Mark], first: Size, end: Size, role: Role, page_bits: PageBits) {
  claim every span, mark in old marks {
    marks[span] == if first <= span < end { mark.with_page(role, page_bits) } else { mark }
  }

  for span in first..end { marks[span] = marks[span].with_page(role, page_bits) }
}

inline fn Mark.with_page(self, role: Role, page_bits: PageBits) -> Mark {
  Mark {
    page_bits: if role is :surviving { @page_bits } else { max(@page_bits, page_bits) },
    role_bits: @role_bits | role.bit,
  }
}

// Returns the part of `extent` whose pages lie wholly inside `unkept`.
fn releasable_part(extent: Extent, page_size: Location, unkept: Extent) -> Extent {
  require page_size > 0
  claim result.start <= result.end
  claim every byte: Location {
    (result.start <= byte < result.end)
      == (extent.start <= byte < extent.end and is_page_inside(byte, page_size, unkept))
  }

  start = max(extent.start, unkept.start.round_up(page_size))
  end = min(extent.end, unkept.end.round_down(page_size))
  if start < end { Extent { start, end } } else { Extent { start: 0, end: 0 } }
}

spec fn is_page_inside(byte: Int, page_size: Int, extent: Extent) -> Bool {
  if page_size <= 0 { return false }
  page_start = byte / page_size * page_size
  extent.start <= page_start and page_start + page_size <= extent.end
}
