// Cuts RAM and swap into spans, at every place where a mapping starts or ends.
//
// Each mapping then covers whole spans, so all the pages of a span have the same users and can be
// counted together. A large page is one span unless somebody maps a part of it. Spans are numbered
// without gaps, so an array with an item for each grows with the mappings, and not with how large
// or scattered the addresses are.
import ./capture { Location, Mapping, min_page_bits }

const pages_per_block = 64

// The edges among 64 small pages. Bit n is set if there's one at the start of page n.
type Block { bits: u64 = 0, edges_before: Size = 0 }

// Span n is `edges[n]..edges[n + 1]`. It may be a gap that nobody maps.
pub type Spans { blocks: Map<Int, Block>, pub readonly edges: List<Location> }

// Only the blocks are sorted, and there are usually far fewer of those than of mappings.
pub fn Spans.new(mappings: [Mapping]) -> Spans {
  var blocks = Map<Int, Block>()
  for mapping in mappings {
    for edge in [mapping.location, mapping.end()] {
      blocks.get_or_insert(block_number(edge), Block {}).bits |= bit_of(edge)
    }
  }

  var numbers = blocks.keys(), edges = List<Location>()
  numbers.sort_by_int(number => number)
  for number in numbers {
    edit block = blocks.get(number) else panic("the number is one of the keys")
    block.edges_before = edges.size
    var bits = block.bits
    while bits != 0 {
      edges.push((number * pages_per_block + bits.trailing_zeros()) << min_page_bits)
      bits &= bits - 1
    }
  }

  Spans { blocks, edges }
}

pub fn Spans.count(self) -> Size {
  if @edges.is_empty() { 0 } else { @edges.size - 1 }
}

// Returns the first span of one of the mappings that these spans were made from.
pub fn Spans.first_of(self, mapping: Mapping) -> Size {
  block = @blocks.get(block_number(mapping.location)) else panic("a mapping starts at an edge")
  block.edges_before + (block.bits & (bit_of(mapping.location) - 1)).count_ones()
}

pub fn Spans.each_of(self, mapping: Mapping, visit: fn(Size)) {
  var span = @first_of(mapping)
  loop {
    visit(span)
    span += 1
    if @edges[span] == mapping.end() { return }
  }
}

fn block_number(location: Location) -> Int { (location >> min_page_bits) / pages_per_block }

fn bit_of(location: Location) -> u64 { u64(1) << ((location >> min_page_bits) % pages_per_block) }
