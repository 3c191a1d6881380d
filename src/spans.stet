// Cuts RAM and swap into spans, at every place where a mapping starts or ends.
//
// Each mapping then covers whole spans, so all the pages of a span have the same users and can be
// counted together. A large page is one span unless somebody maps a part of it. Spans are numbered
// without gaps, so an array with an item for each grows with the mappings, and not with how large
// or scattered the addresses are.
import ./capture { Location, Mapping, Region, min_page_bits }

const pages_per_block = 64

// How many mappings ahead to prefetch. Neighbors in a page table are seldom neighbors in RAM, so
// without this most of a pass is spent waiting for memory.
const lookahead = 16

// The edges among 64 small pages. Bit n is set if there's one at the start of page n.
type Block { bits: u64 = 0, edges_before: Size = 0 }

pub type Spans {
  pub readonly edges: List<Location>,  // span n is `edges[n]..edges[n + 1]`, and may be a gap
  pub readonly first: List<Size>,      // the first span of each mapping
}

// Only the blocks are sorted, and there are usually far fewer of those than of mappings.
pub fn Spans.new(mappings: [Mapping]) -> Spans {
  var blocks = Map<Int, Block>()
  for mapping in mappings {
    for edge in [mapping.location, mapping.end()] {
      blocks.get_or_insert(block_number(edge), Block {}).bits |= bit_of(edge)
    }
  }

  var numbers = blocks.keys(), edges = List<Location>()
  numbers.sort_by_int(number => number)
  for number in numbers {
    edit block = blocks.get(number) else panic("the number is one of the keys")
    block.edges_before = edges.size
    var bits = block.bits
    while bits != 0 {
      edges.push((number * pages_per_block + bits.trailing_zeros()) << min_page_bits)
      bits &= bits - 1
    }
  }

  var first = List.filled(mappings.size, Size(0))
  first.parallel_chunks(1 << 16, (start, edit part) => {
    for index, edit span in part {
      location = mappings[start + index].location
      block = blocks.get(block_number(location)) else panic("a mapping starts at an edge")
      span = block.edges_before + (block.bits & (bit_of(location) - 1)).count_ones()
    }
  })

  Spans { edges, first }
}

pub fn Spans.count(self) -> Size {
  if @edges.is_empty() { 0 } else { @edges.size - 1 }
}

// Visits the item of `per_span` for each span of each of the region's mappings. `mappings` is
// the whole list that these spans were made from.
pub fn Spans.visit<T>(
  self,
  mappings: [Mapping],
  region: Region,
  edit per_span: [T],
  visit: fn(Mapping, edit T),
) {
  for index in region.first_mapping..region.end_mapping {
    @prefetch_after(index, per_span)
    mapping = mappings[index]
    var span = @first[index]
    while @edges[span] < mapping.end() {
      visit(mapping, edit per_span[span])
      span += 1
    }
  }
}

// Starts to load what a pass will need a little after the mapping at this index.
pub fn Spans.prefetch_after<T>(self, index: Size, per_span: [T]) {
  span = @first.get(index + lookahead) else return
  @edges.prefetch(span)
  per_span.prefetch(span)
}

fn block_number(location: Location) -> Int { (location >> min_page_bits) / pages_per_block }

fn bit_of(location: Location) -> u64 { u64(1) << ((location >> min_page_bits) % pages_per_block) }
