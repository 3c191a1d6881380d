import ./crowd { crowd }
import ./helpers { pair, pair_fast, parse }
import ./model { Entry, Machine, Page, machine_of, random_entries }
import ./usage { Usage }

fn expected_cause(before: Machine, was: Page?, after: Machine, now: Page?) -> Cause {
  second = now else return :unmapped
  users = after.users(second).size
  first = was else return if users == 1 { :mapped_private } else { :mapped_shared }
  old_users = before.users(first).size
  match (first.is_swapped, second.is_swapped, first.address == second.address) {
    (true, false, _) => :swapped_in
    (false, true, _) => :swapped_out
    (_, _, false) => if old_users > 1 and users == 1 { :copied } else { :replaced }
    _ if before.is_alias(first) != after.is_alias(second) => :alias_moved
    _ if users == old_users => :rounding
    _ => if users < old_users { :fewer_users } else { :more_users }
  }
}

fn page_at(machine: Machine, place: Page) -> Page? {
  machine.pages.first_where(each => each.pid == place.pid and each.virtual == place.virtual)
}

fn check_against_model(before: Machine, after: Machine) {
  // The key is the pid, the region, the cause and whether the bytes are in swap.
  var expected = Map<(Int, Text, Cause, Bool), Int>()
  for (machine, sign) in [(before, -1), (after, 1)] {
    for each in machine.pages {
      cause = expected_cause(before, page_at(before, each), after, page_at(after, each))
      key = (each.pid, "r{each.region}", cause, each.is_swapped)
      expected.get_or_insert(key, 0) += sign * machine.share(each)
    }
  }

  expected.retain((_, bytes) => bytes != 0)

  growth = explain(pair(before.text, after.text))
  expect explain(pair_fast(before.text, after.text)) == growth

  var found = Map<(Int, Text, Cause, Bool), Int>()
  for change in growth.changes {
    for (is_swapped, bytes) in [(false, change.amount.ram), (true, change.amount.swap)] {
      key = (Int(change.owner.pid), change.owner.region, change.cause, is_swapped)
      if bytes != 0 { found.get_or_insert(key, 0) += bytes }
    }
  }

  expect found == expected
  expect growth.changes.sum(change => change.amount.ram)
    == after.bytes_where(false, _ => true) - before.bytes_where(false, _ => true)
}

test "growth matches the model" (before: List<Entry>, after: List<Entry>) {
  check_against_model(machine_of(before), machine_of(after))
}

test "growth matches the model when a busy machine changes a little" (seed: u32, edits: u32) {
  entries = random_entries(seed)
  changed = random_entries(edits)[..6] + entries[4..]
  check_against_model(machine_of(entries), machine_of(changed))
}

test "a capture doesn't differ from itself" (seed: u32) {
  text = machine_of(random_entries(seed)).text
  expect explain(pair(text, text)).changes.is_empty()
  expect explain(pair_fast(text, text)).changes.is_empty()
}

test "single pages are explained as mappings would be" (seed: u32, variant: u32) {
  (before, after) = (crowd(seed), crowd(seed +% variant % 4 / 3, variant))
  expect explain(pair_fast(before, after)) == explain(pair(before, after))
}

// A survey is proved, and growth counts single pages with code of its own.
test "each process's causes add up to the change in its survey" (seed: u32, variant: u32) {
  (before, after) = (crowd(seed), crowd(seed, variant))
  (earlier, later) = (usage.survey(parse(before)), usage.survey(parse(after)))
  growth = explain(pair_fast(before, after))
  expect growth.before == earlier.in_use and growth.after == later.in_use
  for pid in 1..=7 {
    was = earlier.by_process.get(Pid(pid)) else Usage {}
    now = later.by_process.get(Pid(pid)) else Usage {}
    own = growth.changes.filter(change => change.owner.pid == pid)
    expect own.sum(change => change.amount.ram) == now.proportional - was.proportional
    expect own.sum(change => change.amount.swap) == now.swap_share - was.swap_share
  }
}

test "a page can have more users than a zone's table can count" {
  var before = "", after = ""
  for pid in 1..=each(1022, 1030) {
    lines = "process {pid} p\nregion 1000 2000 code\nram 1000 77000 4K\n"
    before.add(lines)
    if pid != 5 { after.add(lines) }
  }

  (before, after) = (before + "end", after + "end")
  expect explain(pair_fast(before, after)) == explain(pair(before, after))
}

// Each capture is given with semicolons between its lines.
fn ram_changes(before: Str, after: Str) -> Text {
  growth = explain(pair("{before};end".replace(";", "\n"), "{after};end".replace(";", "\n")))
  growth.changes
    .map(each => "{each.owner.process} {each.owner.region} {each.cause.name} {each.amount.ram}")
    .join(", ")
}

const game = "process 1 game; region 0 400000 heap"
const ads = "process 2 ads; region 0 400000 heap"

test "a pid that's reused is a different process" {
  expect ram_changes("{game}; ram 0 0 4K", "process 1 web; region 0 400000 heap; ram 0 0 4K")
    == "game heap exited -4096, web heap started 4096"
}

test "a process pays more when a sharer exits" {
  expect ram_changes("{game}; ram 0 0 4K; {ads}; ram 0 0 4K", "{game}; ram 0 0 4K")
    == "game heap fewer_users 2048, ads heap exited -2048"
}

test "a write to a shared page costs both of its users" {
  expect ram_changes(
    "{game}; ram 0 0 4K; {ads}; ram 0 0 4K",
    "{game}; ram 0 0 4K; {ads}; ram 0 1000 4K",
  ) == "game heap fewer_users 2048, ads heap copied 2048"
}

test "regions are matched by name, even if they're resized or split" {
  split = "process 1 game; region 0 1000 heap; ram 0 0 4K; region 1000 2000 heap; ram 1000 1000 4K"
  expect ram_changes("{game}; ram 0 0 4K 2", split) == ""
  expect ram_changes("{game}; ram 0 0 4K", "process 1 game; region 0 1000 stack; ram 0 0 4K")
    == "game heap unmapped -4096, game stack mapped_private 4096"
}

test "splitting a large page or adding an alias isn't growth" {
  expect ram_changes("{game}; ram 0 0 2M", "{game}; ram 0 0 4K 100; ram 64000 64000 4K 412") == ""
  expect ram_changes("{game}; ram 0 0 2M", "{game}; ram 0 0 2M; ram 200000 0 2M") == ""
}
