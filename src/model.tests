// A small generated machine, and a slow model of it that looks at one 4K page at a time. It's
// written from SPEC.md and README.md, and calls none of the program.

import random

pub const page = 4096
const pages_per_region = 16

// The ranges are narrow so that entries often land on the same pages.
type Process = Int where 1 <= it <= 4
type RegionNumber = Int where 0 <= it <= 1
type PageNumber = Int where 0 <= it < pages_per_region
type Doublings = Int where 0 <= it <= 3
type Count = Int where 1 <= it <= 3

// A wish for a line of the capture. Its addresses are rounded down to its page size, and it's left
// out if it doesn't fit in its region beside the earlier ones.
pub data Entry {
  pid: Process,
  region: RegionNumber,
  virtual_page: PageNumber,
  is_swapped: Bool,
  frame: PageNumber,
  doublings: Doublings,
  count: Count,
}

// One 4K page of one process. `whole` is the size of the page that it's a part of.
pub data Page { pid: Int, region: Int, virtual: Int, is_swapped: Bool, address: Int, whole: Int }

pub data Machine { text: Text, pages: List<Page> }

pub const pids = [1, 2, 3, 4]

pub fn machine_of(entries: [Entry]) -> Machine {
  var text = "", pages = List<Page>()
  for pid in [3, 1, 4, 2] {
    text.add("process {pid} p{pid}\n")
    for region in 0..2 {
      start = region * pages_per_region * page
      end = start + pages_per_region * page
      text.add("region {start.hex(1)} {end.hex(1)} r{region}\n")

      var lines = List<(Int, Text)>()
      for entry in entries.filter(each => each.pid == pid and each.region == region) {
        whole = page << entry.doublings
        virtual = (start + entry.virtual_page * page).round_down(whole)
        address = (entry.frame * page).round_down(whole)
        size = whole * entry.count
        is_taken =
          pages.any(other => other.pid == pid and virtual <= other.virtual < virtual + size)
        if is_taken or virtual + size > end { continue }

        keyword = if entry.is_swapped { "swap" } else { "ram" }
        line = "{keyword} {virtual.hex(1)} {address.hex(1)} {whole / 1024}K {entry.count}\n"
        lines.push((virtual, line))
        for offset in 0..size by page {
          pages.push(Page {
            pid,
            region,
            virtual: virtual + offset,
            is_swapped: entry.is_swapped,
            address: address + offset,
            whole,
          })
        }
      }

      for (_, line) in lines.sorted() { text.add(line) }
    }
  }

  Machine { text: text + "end\n", pages }
}

// Returns a busy machine's entries, which generated lists are seldom long enough to make.
pub fn random_entries(seed: u32) -> List<Entry> {
  var rng = random.new(seed)
  List.filled_by(24, _ => Entry {
    pid: 1 + rng.below(4),
    region: rng.below(2),
    virtual_page: rng.below(pages_per_region),
    is_swapped: rng.below(4) == 0,
    frame: rng.below(pages_per_region),
    doublings: rng.below(1 + rng.below(4)),
    count: 1 + rng.below(3),
  })
}

pub fn Page.is_same_memory(self, other: Page) -> Bool {
  @is_swapped == other.is_swapped and @address == other.address
}

pub fn Machine.users(self, of: Page) -> List<Int> {
  pids.filter(pid => @pages.any(other => other.pid == pid and other.is_same_memory(of)))
}

pub fn Machine.is_alias(self, of: Page) -> Bool {
  @pages.any(
    other => other.pid == of.pid and other.is_same_memory(of) and other.virtual < of.virtual
  )
}

// Whole rounds of dealing give everyone the same, so only the bytes after those are dealt here.
pub fn Machine.share(self, of: Page) -> Int {
  if @is_alias(of) { return 0 }
  users = @users(of)
  var share = page / users.size
  for address in of.address + share * users.size..of.address + page {
    if users[address % users.size] == of.pid { share += 1 }
  }

  share
}

// Returns the bytes of the distinct physical pages, or pages of swap, that pass the test.
pub fn Machine.bytes_where(self, is_swapped: Bool, passes: fn(Page) -> Bool) -> Int {
  chosen = @pages.filter(each => each.is_swapped == is_swapped and passes(each))
  Set.of(chosen.map(each => each.address)).size * page
}
