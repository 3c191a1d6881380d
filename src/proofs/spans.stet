// Why counting a block's bits finds an edge's place in the list.
part of spans

spec fn location_of(block: Int, page: Int) -> Int {
  (block * pages_per_block + page) * min_page_size
}

spec fn has_bit(bits: u64, page: Int) -> Bool {
  opaque
  0 <= page < pages_per_block and (bits >> page) & 1 == 1
}

spec fn count_below(bits: u64, page: Int) -> Int {
  opaque

  claim result >= 0

  if 0 <= page < pages_per_block { bits_below(bits, page) } else { bits.count_ones() }
}

// Whether `rest` is what's left of `bits` when some of the lowest have been cleared.
spec fn is_rest_of(bits: u64, rest: u64) -> Bool {
  opaque
  rest == bits & (rest | (0 -% rest))
}

spec fn is_edge(blocks: Map<Int, Block>, location: Location) -> Bool {
  blocks.get(block_number(location)) is some(block) and has_bit(block.bits, page_in_block(location))
}

spec fn span_at(blocks: Map<Int, Block>, edge: Location) -> Int {
  opaque
  block = blocks.get(block_number(edge)) else return 0
  block.edges_before + count_below(block.bits, page_in_block(edge))
}

// Whether each of the block's edges is in its place in the list.
spec fn is_listed(number: Int, block: Block, edges: [Location]) -> Bool {
  every page in 0..pages_per_block {
    if has_bit(block.bits, page) {
      edges.get(block.edges_before + count_below(block.bits, page)) == location_of(number, page)
    }
  }
}

proof fn stays_listed(edges: [Location], more: [Location]) {
  require edges.is_prefix_of(more)
  claim every number: Int {
    every block: Block {
      if is_listed(number, block, edges) { is_listed(number, block, more) }
    }
  }
}

proof fn setting_a_bit(bits: u64, page: PageInBlock) {
  claim every other in 0..64 {
    has_bit(bits | (u64(1) << page), other) == (other == page or has_bit(bits, other))
  }
}

proof fn before_the_lowest_bit(bits: u64) {
  claim is_rest_of(bits, bits), count_below(bits, bits.trailing_zeros()) == 0
  claim every page in 0..64 { page >= bits.trailing_zeros() or not has_bit(bits, page) }
}

proof fn clearing_the_lowest_bit(bits: u64, rest: u64) {
  require rest != 0, is_rest_of(bits, rest)

  spec lowest = rest.trailing_zeros()
  spec next = (rest & (rest - 1)).trailing_zeros()
  claim is_rest_of(bits, rest & (rest - 1)), lowest < next
  claim count_below(bits, next) == count_below(bits, lowest) + 1
  claim every page in 0..64 { not (lowest < page < next and has_bit(bits, page)) } by {
    no_bit_is_skipped(bits, rest, page)
  }

  counts_the_cleared(bits, rest)
  prove (bits ^ (rest & (rest - 1))).count_ones() == (bits ^ rest).count_ones() + 1 by {
    prove bits ^ (rest & (rest - 1)) == (bits ^ rest) | (u64(1) << lowest) by bits
    counting_a_new_bit(bits ^ rest, lowest)
  }
}

proof fn counting_a_new_bit(bits: u64, page: PageInBlock) {
  require (bits >> page) & 1 == 0
  claim (bits | (u64(1) << page)).count_ones() == bits.count_ones() + 1
}

proof fn counts_the_cleared(bits: u64, rest: u64) {
  require is_rest_of(bits, rest)
  claim count_below(bits, rest.trailing_zeros()) == (bits ^ rest).count_ones()

  if rest != 0 {
    prove bits & ((u64(1) << rest.trailing_zeros()) - 1) == bits ^ rest by bits
  }
}

proof fn no_bit_is_skipped(bits: u64, rest: u64, page: PageInBlock) {
  require rest != 0, rest == bits & (rest | (0 -% rest))
  claim if rest.trailing_zeros() < page < (rest & (rest - 1)).trailing_zeros() {
    (bits >> page) & 1 == 0
  } by bits
}
