// Works out which of some processes to close, to release an amount of RAM.
part proofs/freeing

import ./capture { Capture }
import ./choice { Need }
import ./holdings { Holdings }
import ./lots
import ./ownership { Closing }
import ./release { Release }
import ./units { Location, Pid }

// A stake is the RAM whose release depends on just this process.
pub data Stake { pid: Pid, bytes: Int }

// A plan that's enough has the stakes of its members. One that falls short has all the candidates
// as its group, and the stakes of the other processes.
pub data Plan {
  group: Set<Pid>,
  release: Release,
  is_enough: Bool,
  smaller_may_exist: Bool,  // whether it's enough, but the search didn't rule out a smaller group
  stakes: List<Stake>,
}

// The RAM that `close` would release.
pub spec fn ram_released(capture: Capture, group: Set<Pid>) -> Int {
  Closing { capture, group }.bytes(:ram, :released)
}

pub fn plan(take capture: Capture, candidates: Set<Pid>, bytes: Int) -> Plan {
  proved require capture.is_well_formed()

  // The group has only candidates, and its figures and the verdict are by close's rules.
  claim candidates.has_all(result.group)
  claim result.release.is_right(Closing { capture: old capture, group: result.group })
  claim result.is_enough == (ram_released(old capture, result.group) >= bytes)

  // It only falls short if every group of the candidates does.
  claim result.is_enough or result.group.has_all(candidates)
  claim result.is_enough or every other: Set<Pid> {
    if candidates.has_all(other) { ram_released(old capture, other) < bytes }
  }

  held = Holdings(capture, candidates)
  need = Need {
    lots: held.lots,
    process_count: held.pids.size,
    candidate_count: candidates.size,
    bytes,
  }

  chosen = need.choose()
  group = pids_of(held.pids, chosen.group)
  proof a_part_releases_no_more(capture, group)

  // The verdict and the group's own figures come from the code that `close` runs.
  found = release.if_closed(capture, group)
  if found.released.ram != lots.released_by(held.lots, chosen.group) {
    panic("the lots should add up to what close releases")
  }

  is_enough = found.released.ram >= bytes
  Plan {
    group,
    release: found,
    is_enough,
    smaller_may_exist: is_enough and not chosen.is_known_best,
    stakes: list_stakes(held, chosen.group, of_members: is_enough),
  }
}

fn pids_of(pids: [Pid], group: [Bool]) -> Set<Pid> {
  claim every pid: Pid {
    result.has(pid) == any number, each in pids { each == pid and group.get(number) == true }
  }

  var found = Set<Pid>()
  for number, pid in pids {
    if group[number] { found.add(pid) }
  }

  found
}

// Leaves out zeros, and puts the largest stake first, and then the lowest pid.
fn list_stakes(held: Holdings, group: [Bool], of_members: Bool) -> List<Stake> {
  var stakes = List<Stake>()
  for number, bytes in lots.stakes_of(held.lots, group) {
    if group[number] == of_members and bytes > 0 {
      stakes.push(Stake { pid: held.pids[number], bytes })
    }
  }

  stakes.sorted_by(stake => (-stake.bytes, stake.pid))
}
