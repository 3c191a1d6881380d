// The slow model here follows "Freeing an amount" in README.md. Its groups are lists of numbers in
// rising order.
import random

// The sizes are small, so that groups often tie.
fn random_lots(seed: u32, process_count: Size) -> List<Lot> {
  var rng = random.new(seed)
  List.filled_by(rng.below(3 * process_count), _ => {
    holders = List.filled_by(1 + rng.below(3), _ => u32(rng.below(process_count)))
    Lot { holders: Set.of(holders).keys().sorted(), bytes: 1 + rng.below(3) }
  })
}

fn Need.slow_release(self, group: [Int]) -> Int {
  @lots.filter(lot => lot.holders.all(holder => group.has(holder))).sum(lot => lot.bytes)
}

fn Need.slow_fewest(self, max_size: Int) -> List<Int>? {
  var groups: List<List<Int>> = [[]]
  for number in 0..@candidate_count {
    groups += groups.filter(group => group.size < max_size).map(group => group + [number])
  }

  enough = groups.filter(group => @slow_release(group) >= @bytes)
  enough.min_by(group => (group.size, -@slow_release(group), group[..]))
}

fn Need.slow_sparing(self) -> List<Int> {
  var group = @everyone()
  loop {
    left = group.map(spared => (@slow_release(group.filter(each => each != spared)), spared))
    (bytes, spared) = left.max() else return group
    if bytes < @bytes { return group }
    group.retain(each => each != spared)
  }
}

fn Need.everyone(self) -> List<Int> { List.filled_by(@candidate_count, number => number) }

fn members(group: [Bool]) -> List<Int> {
  List.filled_by(group.size, number => Int(number)).filter(number => group[number])
}

// Some of these are the last number of one batch and the first of the next.
fn apart(number: Int) -> Int { number / 2 * 128 + 127 + number % 2 }

test "a few candidates give the best of all their groups, for any amount" (seed: u32) {
  drawn = random_lots(seed, 7)
  for bytes in 1..=drawn.sum(lot => lot.bytes) + 1 {
    need = Need { lots: drawn, process_count: 7, candidate_count: 7 - seed % 4, bytes }
    expect members(need.choose().group) == (need.slow_fewest(7) else need.everyone())
  }
}

test "a tie goes by the first difference, and not by the last" {
  pairs = [Lot { holders: [1, 2], bytes: 1 }, Lot { holders: [0, 19], bytes: 1 }]
  need = Need { lots: pairs, process_count: 40, candidate_count: 20, bytes: 1 }
  expect members(need.choose().group) == [0, 19]
}

test "many candidates are spared one at a time, unless three are enough" (seed: u32, percent: u8) {
  drawn = random_lots(seed, 24)
  bytes = 1 + drawn.sum(lot => lot.bytes) * (percent % 101) / 100
  need = Need { lots: drawn, process_count: 24, candidate_count: 24 - seed % 4, bytes }
  expect members(need.choose().group) == (need.slow_fewest(3) else need.slow_sparing())
}

test "a small amount gives the best group of up to three, among over 20 candidates" (seed: u32) {
  (drawn, bytes) = (random_lots(seed, 24), 1 + seed % 9)
  need = Need { lots: drawn, process_count: 24, candidate_count: 24 - seed % 4, bytes }
  expect members(need.choose().group) == (need.slow_fewest(3) else need.slow_sparing())
}

test "over 100 candidates are spared one at a time, unless one is enough" {
  (drawn, bytes) = (random_lots(u32(each(0..3)), 103), each(1, 3, 5, 8))
  need = Need { lots: drawn, process_count: 103, candidate_count: 101, bytes }
  expect members(need.choose().group) == (need.slow_fewest(1) else need.slow_sparing())
}

// The candidates in between hold nothing, so they're all spared and change no figure.
test "candidates that are in different batches are spared in the same order" (
  seed: u32,
  percent: u8,
) {
  drawn = random_lots(seed, 24)
  bytes = drawn.sum(lot => lot.bytes) * (percent % 101) / 100
  near = Need { lots: drawn, process_count: 24, candidate_count: 24, bytes }
  spread = drawn.map(lot => Lot { ..lot, holders: lot.holders.map(holder => u32(apart(holder))) })
  need = Need { lots: spread, process_count: 1600, candidate_count: apart(23) + 1, bytes }
  expect members(need.choose().group) == (near.slow_fewest(1) else near.slow_sparing()).map(apart)
}
