// Prints a capture of a busy phone, to time whoowns on. It has about 16 million mappings, of a game
// and 39 helpers. Its argument is `before` or `after`.
import io

const library_count = 200
const inherited_pages = 80_000
const large_pages = 128

// Small pages are scattered over this many frames, which is a prime. Large ones lie above them.
const frame_count = 12_517_319
const first_large_frame = frame_count.round_up(512)
const swap_slots = 2_000_003

// Pages are numbered in the order of these groups, and then scattered.
const first_inherited = 1_000_000
const first_private = 1_100_000
const first_copy = 8_000_000

fn hash(first: Int, second: Int) -> Int {
  var mixed = u64(first) *% 0x9e37_79b9_7f4a_7c15 +% u64(second)
  for _ in 0..2 { mixed = (mixed ^ (mixed >> 31)) *% 0xbf58_476d_1ce4_e5b9 }
  Int(mixed >> 33)
}

// Cubing shuffles the numbers below a prime that leaves 2 when it's divided by 3.
fn scatter(page: Int, prime: Int) -> Int {
  number = (page * 7919 + 1) % prime
  number * number % prime * number % prime
}

type Phone {
  is_after: Bool,
  text: Text = "",
  virtual: Int = 0,  // the page at which the latest region starts
  region_end: Int = 0,
  next_private: Int = first_private,
  next_copy: Int = first_copy,
  next_slot: Int = inherited_pages,
}

fn Phone.region(edit self, name: Str, pages: Int) {
  @virtual = (@region_end + 1).round_up(512)
  @region_end = @virtual + pages
  @text.add("region {(@virtual << 12).hex(1)} {(@region_end << 12).hex(1)} {name}\n")
}

fn Phone.line(edit self, store: Str, offset: Int, frame: Int, size: Str = "4K") {
  @text.add("{store} {((@virtual + offset) << 12).hex(1)} {(frame << 12).hex(1)} {size}\n")
}

fn Phone.ram(edit self, offset: Int, page: Int) { @line("ram", offset, scatter(page, frame_count)) }

fn Phone.swap(edit self, offset: Int, slot: Int) {
  @line("swap", offset, scatter(slot, swap_slots))
}

// A tenth of a heap is in swap. Another tenth is newly mapped, swapped out or copied afterward.
fn Phone.heap(edit self, pid: Int, name: Str, first: Int, pages: Int) {
  @region(name, pages)
  for offset in 0..pages {
    page = first + offset
    change = hash(pid, page) % 30
    was_swapped = hash(0, page) % 10 == 0
    if was_swapped or change == 1 { @next_slot += 1 }
    if change == 0 and not @is_after { continue }

    if change == 1 and @is_after {
      @swap(offset, @next_slot)
    } else if change == 2 and @is_after {
      @ram(offset, @next_copy)
      @next_copy += 1
    } else if was_swapped {
      @swap(offset, if first == first_inherited { offset } else { @next_slot })
    } else {
      @ram(offset, page)
    }
  }
}

fn Phone.process(edit self, number: Int) {
  pid = 1000 + number * 17 % 41
  @text.add(if number == 0 { "process {pid} game\n" } else { "process {pid} helper{number % 2}\n" })
  @region_end = 0x700_0000

  @heap(pid, "inherited heap", first_inherited, inherited_pages)
  for heap in 0..45 {
    pages = if number == 0 { 30_000 } else { 2_400 }
    @heap(pid, "heap {heap}", @next_private, pages)
    @next_private += pages
  }

  for name in ["jit code", "jit writable"] {
    @region(name, 4000)
    for offset in 0..4000 { @ram(offset, @next_private + offset) }
  }

  @next_private += 4000
  if number <= 1 { @frame_buffers(is_game: number == 0) }

  for library in 0..library_count {
    pages = 100 + hash(1, library) % 3400
    @region("lib{library}.so", pages)
    for offset in 0..pages {
      page = library * 3500 + offset
      if hash(pid, page) % 2 == 0 { @ram(offset, page) }
    }
  }
}

fn Phone.frame_buffers(edit self, is_game: Bool) {
  @region("frame buffers", large_pages * 512)
  for offset in 0..large_pages * 512 {
    if is_game and offset % 512 == 0 { @line("ram", offset, first_large_frame + offset, "2M") }
    if not is_game and offset % 2048 < 128 { @line("ram", offset, first_large_frame + offset) }
  }
}

fn main() {
  var phone = Phone { is_after: Env.args().any(word => word == "after") }
  absent = if phone.is_after { 7 } else { 40 }
  for number in 0..=40 {
    phone.process(number)
    if number != absent { io.write_stdout(phone.text) }
    phone.text.clear()
  }

  io.write_stdout("end\n")
}
