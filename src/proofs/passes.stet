// Lemmas about a pass over a capture's mappings.
import ../capture { Capture }
import ../ownership { covers, maps_in_page }
import ../spans { Spans }
import ../units { PageBits, Pid }

// Whether the spans have all of the capture's memory.
pub spec fn are_spans_of(capture: Capture, spans: Spans) -> Bool {
  capture.blocks.is_empty() and spans.fit(capture.mappings)
}

// The passes go through the regions, and through each one's mappings. This is `maps_in_page` for
// what comes before mapping `index` of region `number`.
pub spec fn has_met(
  capture: Capture,
  number: Int,
  index: Int,
  pid: Int,
  byte: Int,
  page_bits: Int,
) -> Bool {
  opaque
  any earlier, region in capture.regions {
    region.pid == pid and any at in region.first_mapping..region.end_mapping {
      (earlier < number or (earlier == number and at < index))
        and at < capture.mappings.size
        and covers(capture.mappings[at], byte)
        and capture.mappings[at].page_bits == page_bits
    }
  }
}

pub proof fn meets_nothing_at_first(capture: Capture, pid: Int, byte: Int, page_bits: Int) {
  about has_met(capture, 0, 0, pid, byte, page_bits)
  claim not has_met(capture, 0, 0, pid, byte, page_bits)
}

pub proof fn meets_a_mapping(capture: Capture, number: Int, index: Int, byte: Int) {
  require 0 <= number < capture.regions.size, 0 <= index < capture.mappings.size
  require capture.regions[number].first_mapping <= index < capture.regions[number].end_mapping

  spec mapping = capture.mappings[index]
  claim every pid: Pid {
    every page_bits: PageBits {
      has_met(capture, number, index + 1, pid, byte, page_bits)
        == (has_met(capture, number, index, pid, byte, page_bits)
          or (pid == capture.regions[number].pid
            and covers(mapping, byte)
            and page_bits == mapping.page_bits))
    }
  }
}

pub proof fn meets_everything(capture: Capture, byte: Int) {
  require capture.blocks.is_empty()
  claim every pid: Pid {
    every page_bits: PageBits {
      has_met(capture, capture.regions.size, 0, pid, byte, page_bits)
        == maps_in_page(capture, pid, byte, page_bits)
    }
  }
}
