import ./helpers { parse, parse_fast }
import ./crowd { crowd }
import ./model { Entry, Machine, Page, machine_of, page, random_entries }

fn expected_usage(machine: Machine, pages: [Page]) -> Usage {
  counted = pages.filter(each => not machine.is_alias(each))
  ram = counted.filter(each => not each.is_swapped)
  swap = counted.filter(each => each.is_swapped)
  Usage {
    resident: ram.size * page,
    private: ram.count(each => machine.users(each).size == 1) * page,
    proportional: ram.sum(each => machine.share(each)),
    aliased: pages.count(each => not each.is_swapped and machine.is_alias(each)) * page,
    swapped: swap.size * page,
    swap_share: swap.sum(each => machine.share(each)),
  }
}

fn check_against_model(machine: Machine) {
  found = survey(parse(machine.text))
  expect survey(parse_fast(machine.text, :region)) == found
  expect found.total.proportional == machine.bytes_where(false, _ => true)
  expect found.total.swap_share == machine.bytes_where(true, _ => true)
  for pid in model.pids {
    own = machine.pages.filter(each => each.pid == pid)
    usage = found.by_process.get(u32(pid)) else panic("every process should be listed")
    expect usage == expected_usage(machine, own)
    expect usage.resident == machine.bytes_where(false, each => each.pid == pid)
    for region in 0..2 {
      expect found.by_region[(pid - 1) * 2 + region]
        == expected_usage(machine, own.filter(each => each.region == region))
    }
  }
}

test "usage matches the model" (entries: List<Entry>) { check_against_model(machine_of(entries)) }

test "usage matches the model on a busy machine" (seed: u32) {
  check_against_model(machine_of(random_entries(seed)))
}

test "single pages are counted as mappings would be" (seed: u32) {
  text = crowd(seed)
  plain = survey(parse(text))
  expect survey(parse_fast(text, :region)) == plain
  expect survey(parse_fast(text, :process)).by_process == plain.by_process
}

test "a process can have more regions than a block has tags" {
  var text = "process 1 a\n"
  for number in 100..400 {
    text.add("region {number}000 {number + 1}000 r\nram {number}000 {number / 3}000 4K\n")
  }

  expect survey(parse_fast(text + "end", :region)) == survey(parse(text + "end"))
}

test "mapping a shared page twice doesn't raise a process's share" {
  found = survey(parse("""
    process 1 game
    region 0 2000 code
    ram 0 7000 4K
    ram 1000 7000 4K
    process 2 ads
    region 0 1000 code
    ram 0 7000 4K
    end
    """))
  expect found.by_region == [
    Usage { resident: 4096, proportional: 2048, aliased: 4096 },
    Usage { resident: 4096, proportional: 2048 },
  ]
}

test "a large page is divided as its small pages would be" {
  var large = "", small = ""
  for pid in 1..=7 {
    heading = "process {pid} p\nregion 0 200000 pool\n"
    large.add("{heading}ram 0 600000 2M\n")
    small.add(heading)
    for at in 0..0x200000 by page { small.add("ram {at.hex(1)} {(0x600000 + at).hex(1)} 4K\n") }
  }

  expect survey(parse(large + "end")) == survey(parse(small + "end"))
}

test "all of RAM and all of swap can be in use" {
  var text = ""
  for pid in 1..=3 {
    text.add("process {pid} p\nregion 0 20000000000000 all\n")
    text.add("ram 0 0 4194304G\nswap 10000000000000 0 1G 4194304\n")
  }

  expect survey(parse(text + "end")).in_use == Amount { ram: 1 << 52, swap: 1 << 52 }
}
