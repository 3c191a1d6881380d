// Cuts RAM and swap into spans, at every place where a mapping starts or ends.
//
// Each mapping then covers whole spans, so all the pages of a span have the same users and can be
// counted together. A large page is one span unless somebody maps a part of it. Spans are numbered
// without gaps, so an array with an item for each grows with the mappings, and not with how large
// or scattered the addresses are.
part proofs/spans

import ./capture { Mapping }
import ./units { Location, min_page_bits, min_page_size }

const pages_per_block = 64

// How many mappings ahead to prefetch. Neighbors in a page table are seldom neighbors in RAM, so
// without this most of a pass is spent waiting for memory.
const lookahead = 16

// The edges among 64 small pages. Bit n is set if there's one at the start of page n.
type Block { bits: u64 = 0, edges_before: Size = 0 }

pub type Spans {
  pub readonly edges: List<Location>,  // span n is `edges[n]..edges[n + 1]`, and may be a gap
  pub readonly first: List<Size>,      // the first span of each mapping
}

// Whether these are the spans of these mappings, so that each one starts and ends at an edge.
pub spec fn Spans.fit(self, mappings: [Mapping]) -> Bool {
  is_rising(@edges) and @first.size == mappings.size and every index, mapping in mappings {
    @edges.get(@first[index]) == mapping.location and @edges.has(mapping.end())
  }
}

pub spec fn Spans.holds(self, span: Int, byte: Int) -> Bool {
  0 <= span < @edges.size - 1 and @edges[span] <= byte < @edges[span + 1]
}

pub spec fn is_rising(edges: [Location]) -> Bool {
  every later in 0..edges.size {
    every earlier in 0..later { edges[earlier] < edges[later] }
  }
}

// Only the blocks are sorted, and there are usually far fewer of those than of mappings.
pub fn Spans.new(mappings: [Mapping]) -> Spans {
  claim result.fit(mappings)

  var blocks = mark_edges(mappings)
  edges = list_edges(edit blocks)
  first = first_spans(mappings, blocks)
  Spans { edges, first }
}

fn first_spans(mappings: [Mapping], blocks: Map<Int, Block>) -> List<Size> {
  claim result.size == mappings.size
  claim every index, mapping in mappings { result[index] == span_at(blocks, mapping.location) }

  var first = List.filled(mappings.size, Size(0))
  first.parallel_chunks(1 << 16, (start, edit part) => {
    for index, edit span in part { span = find_span(blocks, mappings[start + index].location) }
  })

  first
}

inline fn find_span(blocks: Map<Int, Block>, edge: Location) -> Size {
  claim result == span_at(blocks, edge)

  block = blocks.get(block_number(edge)) else panic("a mapping starts at an edge")
  block.edges_before + bits_below(block.bits, page_in_block(edge))
}

fn mark_edges(mappings: [Mapping]) -> Map<Int, Block> {
  claim every mapping in mappings {
    is_edge(result, mapping.location) and is_edge(result, mapping.end())
  }

  var blocks = Map<Int, Block>()
  for mapping in mappings {
    mark_edge(edit blocks, mapping.location)
    mark_edge(edit blocks, mapping.end())
  }

  blocks
}

inline fn mark_edge(edit blocks: Map<Int, Block>, edge: Location) {
  claim is_edge(blocks, edge)
  claim every other: Location {
    if is_edge(old blocks, other) { is_edge(blocks, other) }
  }

  edit block = blocks.get_or_insert(block_number(edge), Block {})
  proof setting_a_bit(block.bits, page_in_block(edge))
  block.bits |= u64(1) << page_in_block(edge)
}

// Also gives each block its `edges_before`.
fn list_edges(edit blocks: Map<Int, Block>) -> List<Location> {
  claim is_rising(result)
  claim every edge: Location {
    if edge % min_page_size == 0 and is_edge(old blocks, edge) {
      result.get(span_at(blocks, edge)) == edge
    }
  }

  var numbers = blocks.keys(), edges = List<Location>()
  numbers.sort_by_int(number => number)
  prove every later in 0..numbers.size {
    every earlier in 0..later { numbers[earlier] < numbers[later] }
  }

  for index, number in numbers {
    invariant is_rising(edges)
    invariant every edge in edges { index > 0 and edge < location_of(numbers[index - 1] + 1, 0) }
    invariant every key: Int { blocks.get(key)?.bits == (old blocks).get(key)?.bits }
    invariant every done in 0..index {
      blocks.get(numbers[done]) is some(listed) and is_listed(numbers[done], listed, edges)
    }

    spec earlier_edges = edges
    edit block = blocks.get(number) else panic("the number is one of the keys")
    block.edges_before = edges.size
    list_block(number, block, edit edges)
    proof stays_listed(earlier_edges, edges)
  }

  prove every edge: Location {
    if edge % min_page_size == 0 and is_edge(old blocks, edge) {
      edges.get(span_at(blocks, edge)) == edge
    }
  } by {
    prove numbers.has(block_number(edge))
    prove blocks.get(block_number(edge)) is some(listed)
      and is_listed(block_number(edge), listed, edges)
      and has_bit(listed.bits, page_in_block(edge))
    prove location_of(block_number(edge), page_in_block(edge)) == edge
  }

  edges
}

inline fn list_block(number: Int, block: Block, edit edges: List<Location>) {
  proved require block.edges_before == edges.size, is_rising(edges)
  proved require every edge in edges { edge < location_of(number, 0) }
  claim is_rising(edges), (old edges).is_prefix_of(edges), is_listed(number, block, edges)
  claim every edge in edges { edge < location_of(number + 1, 0) }

  proof before_the_lowest_bit(block.bits)
  var bits = block.bits
  while bits != 0 {
    spec next = bits.trailing_zeros()

    invariant edges.size == block.edges_before + count_below(block.bits, next)
    invariant every edge in edges { edge < location_of(number, next) }
    invariant every page in 0..next {
      if has_bit(block.bits, page) {
        edges.get(block.edges_before + count_below(block.bits, page)) == location_of(number, page)
      }
    }

    proof clearing_the_lowest_bit(block.bits, bits)
    edges.push((number * pages_per_block + bits.trailing_zeros()) << min_page_bits)
    bits &= bits - 1
  }
}

pub fn Spans.count(self) -> Size {
  if @edges.is_empty() { 0 } else { @edges.size - 1 }
}

// Returns the first of a mapping's spans, and the end of its last. `mappings` is the whole list
// that these spans were made from.
pub inline fn Spans.range_of(self, mappings: [Mapping], index: Size) -> (Size, Size) {
  proved require @fit(mappings)
  claim index < mappings.size and result.0 < result.1 < @edges.size
  claim @edges[result.0] == mappings[index].location and @edges[result.1] == mappings[index].end()

  var end = @first[index]
  while @edges[end] < mappings[index].end() { end += 1 }

  (@first[index], end)
}

// Starts to load what a pass will need a little after the mapping at this index.
pub fn Spans.prefetch_after<T>(self, index: Size, per_span: [T]) {
  span = @first.get(index + lookahead) else return
  @edges.prefetch(span)
  per_span.prefetch(span)
}

fn block_number(location: Location) -> Int { (location >> min_page_bits) / pages_per_block }

type PageInBlock = Int where 0 <= it < pages_per_block

fn page_in_block(location: Location) -> PageInBlock {
  (location >> min_page_bits) % pages_per_block
}

inline fn bits_below(bits: u64, page: PageInBlock) -> Int {
  (bits & ((u64(1) << page) - 1)).count_ones()
}
