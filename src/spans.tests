import ./capture { physical_limit }

fn pages(location: Location, count: u32, page_bits: u8 = 12) -> Mapping {
  Mapping { virtual: 0, location, count, page_bits }
}

fn Spans.list_of(self, mapping: Mapping) -> List<Int> {
  var spans = List<Int>()
  @each_of(mapping, span => spans.push(span))
  spans
}

test "no mappings make no spans" { expect Spans([]).count() == 0 }

test "a large page is cut only where a part of it is mapped" {
  large = pages(1 << 30, 1, page_bits: 30)
  part = pages((1 << 30) + 0x5000, 2)
  expect Spans([large, large]).count() == 1

  spans = Spans([large, part])
  expect spans.list_of(large) == [0, 1, 2] and spans.list_of(part) == [1]
}

test "the first page of RAM and the last of swap have only a gap between them" {
  last = pages(2 * physical_limit - 4096, 1)
  spans = Spans([last, pages(0, 1)])
  expect spans.count() == 3 and spans.list_of(last) == [2]
}

test "spans match a sorted list of the mappings' ends" (runs: List<(u8, u8)>) {
  mappings = runs.map(((page, more)) => pages(Int(page) * 4096, u32(more) + 1))
  var edges = (mappings.map(run => run.location) + mappings.map(run => run.end())).sorted()
  edges.dedup()

  spans = Spans(mappings)
  expect spans.edges == edges
  for mapping in mappings {
    inside = edges.filter(edge => mapping.location <= edge < mapping.end())
    expect spans.list_of(mapping).map(span => edges[span]) == inside
  }
}
