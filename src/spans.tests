import ./units { physical_limit }

fn pages(location: Location, count: u32, page_bits: u8 = 12) -> Mapping {
  Mapping { virtual: 0, location, count, page_bits }
}

// Returns the numbers of the spans of one of the mappings.
fn spans_of(mappings: [Mapping], index: Size) -> List<Int> {
  (first, end) = Spans(mappings).range_of(mappings, index)
  List.filled_by(end - first, offset => first + offset)
}

test "no mappings make no spans" { expect Spans([]).count() == 0 }

test "a large page is cut only where a part of it is mapped" {
  large = pages(1 << 30, 1, page_bits: 30)
  part = pages((1 << 30) + 0x5000, 2)
  expect Spans([large, large]).count() == 1
  expect spans_of([large, part], 0) == [0, 1, 2] and spans_of([large, part], 1) == [1]
}

test "the first page of RAM and the last of swap have only a gap between them" {
  mappings = [pages(2 * physical_limit - 4096, 1), pages(0, 1)]
  expect Spans(mappings).count() == 3 and spans_of(mappings, 0) == [2]
}

test "spans match a sorted list of the mappings' ends" (runs: List<(u8, u8)>) {
  mappings = runs.map(((page, more)) => pages(Int(page) * 4096, u32(more) + 1))
  var edges = (mappings.map(run => run.location) + mappings.map(run => run.end())).sorted()
  edges.dedup()

  expect Spans(mappings).edges == edges
  for index, mapping in mappings {
    inside = edges.filter(edge => mapping.location <= edge < mapping.end())
    expect spans_of(mappings, index).map(span => edges[span]) == inside
  }
}
