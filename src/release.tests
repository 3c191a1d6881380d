import ./crowd { crowd }
import ./helpers { does_panic, parse, parse_fast }
import ./model { Entry, Machine, Page, machine_of, random_entries }
import ./usage

fn amount_where(machine: Machine, passes: fn(Page) -> Bool) -> Amount {
  Amount { ram: machine.bytes_where(false, passes), swap: machine.bytes_where(true, passes) }
}

fn is_part_of(part: Page, of: Page) -> Bool {
  part.is_swapped == of.is_swapped and part.address / of.whole == of.address / of.whole
}

fn expected_release(machine: Machine, group: [Int], regions: [Int]) -> Release {
  closing = machine.pages.filter(each => group.has(each.pid))
  counted = closing.filter(each => regions.has(each.region))
  surviving = machine.pages.filter(each => not group.has(each.pid))
  touched = closing.filter(each => surviving.any(other => is_part_of(other, each)))
  shared = closing.filter(each => surviving.any(other => other.is_same_memory(each)))
  held = closing.filter(each => touched.any(other => is_part_of(each, other)))
  Release {
    released: amount_where(machine, each => counted.has(each) and not held.has(each)),
    shared: amount_where(machine, each => counted.has(each) and shared.has(each)),
    pinned: amount_where(
      machine,
      each => counted.has(each) and held.has(each) and not shared.has(each),
    ),
  }
}

fn check_against_model(machine: Machine, is_closing: [Bool; 4]) {
  group = model.pids.filter(pid => is_closing[pid - 1])
  pids = Set.of(group.map(pid => Pid(pid)))
  found = if_closed(parse(machine.text), pids)
  expect found == expected_release(machine, group, [0, 1])
  expect if_closed(parse_fast(machine.text, :process), pids) == found

  choices: List<List<Int>> = [[0], [1], [0, 1]]
  for regions in choices {
    scope = Scope.only(Set.of(regions.map(region => "r{region}")))
    expected = expected_release(machine, group, regions)
    expect if_closed(parse(machine.text), pids, scope) == expected
    expect if_closed(parse_fast(machine.text, :region), pids, scope) == expected
  }

  // Whatever the rule, what's left has to be enough for everything that the survivors map.
  in_use = amount_where(machine, _ => true)
  needed = amount_where(machine, each => not group.has(each.pid))
  expect in_use.ram - found.released.ram >= needed.ram
  expect in_use.swap - found.released.swap >= needed.swap
}

test "a release matches the model" (entries: List<Entry>, is_closing: [Bool; 4]) {
  check_against_model(machine_of(entries), is_closing)
}

test "a release matches the model on a busy machine" (seed: u32, is_closing: [Bool; 4]) {
  check_against_model(machine_of(random_entries(seed)), is_closing)
}

test "single pages are released as mappings would be" (seed: u32, is_closing: [Bool; 8]) {
  text = crowd(seed)
  group = Set.of(parse(text).pids().filter(pid => is_closing[pid]))
  expect if_closed(parse_fast(text, :process), group) == if_closed(parse(text), group)
}

fn named(name: Str) -> Scope { :only(Set.of(["{name}"])) }

test "single pages are in the regions that mappings would be" (seed: u32, is_closing: [Bool; 8]) {
  (plain, fast) = (parse(crowd(seed)), parse_fast(crowd(seed), :region))
  group = Set.of(plain.pids().filter(pid => is_closing[pid]))
  for name in ["r0", "r1", "moved"] {
    expect if_closed(fast, group, named(name)) == if_closed(plain, group, named(name))
  }

  every_name = Scope.only(Set.of(plain.regions.map(region => region.name)))
  expect if_closed(fast, group, every_name) == if_closed(plain, group)
}

test "closing everything releases all that's in use" (seed: u32) {
  capture = parse(machine_of(random_entries(seed)).text)
  expect if_closed(capture, Set.of(capture.pids()))
    == Release { released: usage.survey(capture).in_use }
}

test "one small page of a survivor's holds one large page, and not its neighbors" {
  capture = parse("""
    process 1 game
    region 0 600000 pool
    ram 0 200000 2M 3
    process 2 ads
    region 0 1000 banner
    ram 0 407000 4K
    end
    """)
  shared = Amount { ram: 4096 }
  expect if_closed(capture, Set.of([Pid(1)])) == Release {
    released: Amount { ram: 4 << 20 },
    shared,
    pinned: Amount { ram: (2 << 20) - 4096 },
  }

  expect if_closed(capture, Set.of([Pid(2)])) == Release { shared }
}

test "the last page of RAM isn't held by the first page of swap" {
  capture = parse("""
    process 1 game
    region 0 200000 pool
    ram 0 fffffffe00000 2M
    process 2 ads
    region 0 1000 heap
    swap 0 0 4K
    end
    """)
  expect if_closed(capture, Set.of([Pid(1)])) == Release { released: Amount { ram: 2 << 20 } }
  expect if_closed(capture, Set.of([Pid(2)])) == Release { released: Amount { swap: 4096 } }
}

test "a page counts once under each name that the group maps it by" {
  text = """
    process 1 web
    region 10000 20000 code
    ram 10000 70000 4K
    ram 11000 70000 4K
    region 20000 30000 writable
    ram 20000 70000 4K
    process 2 ads
    region 10000 20000 banner
    ram 10000 70000 4K
    end

    """
  capture = each(parse(text), parse_fast(text, :region))
  (scope, page) = (named(each("code", "writable")), Amount { ram: 4096 })
  expect if_closed(capture, Set.of([Pid(1), Pid(2)]), scope) == Release { released: page }

  // A survivor keeps it, whatever name it has there.
  expect if_closed(capture, Set.of([Pid(1)]), scope) == Release { shared: page }
  expect if_closed(capture, Set.of([Pid(1)]), named("banner")) == Release {}
}

test "a large page that isn't counted still holds a small one that is" {
  text = """
    process 1 game
    region 0 200000 pool
    ram 0 200000 2M
    region 200000 201000 window
    ram 200000 201000 4K
    process 2 ads
    region 10000 11000 banner
    ram 10000 207000 4K
    end

    """
  capture = each(parse(text), parse_fast(text, :region))
  expect if_closed(capture, Set.of([Pid(1)]), named("window"))
    == Release { pinned: Amount { ram: 4096 } }
}

test "counting some regions of a capture that was read without them stops the run" {
  capture = parse_fast(crowd(0), :process)
  expect does_panic(() => { _ = if_closed(capture, Set.of([Pid(1)]), named("r1")) })
}

test "a page that never got into a block stops the run" {
  capture = parse_fast("process 1 a\nregion 0 2000 heap\nram 1000 70000 4K\nend\n", :address)
  expect does_panic(() => { _ = if_closed(capture, Set.of([Pid(1)])) })
  expect does_panic(() => { _ = usage.survey(capture) })
}
