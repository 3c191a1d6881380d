// Words each command's answer. Figures are in exact bytes, so that the columns add up.
import ./capture { Capture }
import ./causes { Cause }
import ./choice_by_masks { exact_limit }
import ./freeing { Stake }
import ./growth { Change }
import ./pairing { Paired }
import ./release { Release }
import ./scope { Scope }
import ./tables { Table }
import ./units { Amount, Pid }
import ./usage { Usage }

const usage_headings: List<Text> = [
  "RESIDENT", "PRIVATE", "PROPORTIONAL", "ALIASED", "SWAPPED", "SWAP SHARE",
]

pub fn processes(take capture: Capture) -> Text {
  proved require capture.is_well_formed()

  labels = Labels(capture, capture.pids())
  survey = usage.survey(capture)
  var table = Table(["PROCESS"] + usage_headings, label_columns: 1)
  for pid, used in survey.by_process { table.add([labels.of(pid)], usage_figures(used)) }
  table.add(["total"], usage_figures(survey.total))

  table.text() + "\nIn use: {describe(survey.in_use)}.\n"
}

pub fn regions(take capture: Capture, chosen: Set<Pid>, scope: Scope) -> Text {
  proved require capture.is_well_formed()

  (labels, listed) = (Labels(capture, capture.pids()), copy capture.regions)
  addresses = listed.map(region => "{region.start.hex(8)}-{region.end.hex(8)}")
  survey = usage.survey(capture)
  var table = Table(["PROCESS", "REGION", "ADDRESSES"] + usage_headings, label_columns: 3)
  var total = Usage {}
  for index, region in listed {
    if not chosen.has(region.pid) or not scope.has(region) { continue }
    used = survey.by_region[index]
    table.add([labels.of(region.pid), region.name, addresses[index]], usage_figures(used))
    total.add(used)
  }

  table.add(["total", "", ""], usage_figures(total))
  table.text()
}

pub fn closing(take capture: Capture, group: Set<Pid>, scope: Scope) -> Text {
  proved require capture.is_well_formed()

  labels = Labels(capture, group.keys())
  text = release_text(labels.list(group), release.if_closed(capture, group, scope))
  match scope {
    :everything => text
    :only(names) => text + "\nCounting only: {names.keys().join(", ")}.\n"
  }
}

fn release_text(members: Str, found: Release) -> Text {
  var table = Table(["", "RAM", "SWAP"], label_columns: 1)
  table.add(["released"], figures(found.released))
  table.add(["still used by other processes"], figures(found.shared))
  table.add(["held in large pages that others use part of"], figures(found.pinned))
  table.add(["total that the group maps"], figures(found.mapped()))

  "Closing {members} would release {describe(found.released)}.\n\n" + table.text()
}

pub data Advice { text: Text, is_enough: Bool }

pub fn what_to_close(take capture: Capture, candidates: Set<Pid>, bytes: Int) -> Advice {
  proved require capture.is_well_formed()

  labels = Labels(capture, capture.pids())
  plan = freeing.plan(capture, candidates, bytes)
  var parts: List<Text> = [release_text(labels.list(plan.group), plan.release)]
  if plan.is_enough {
    parts.push(stake_table("LESS IF IT STAYS", plan.stakes, labels))
    if plan.smaller_may_exist {
      parts.push("With more than {exact_limit} candidates, a smaller group may exist.\n")
    }
  } else {
    if plan.stakes.size > 0 {
      parts.push(stake_table("MORE IF IT CLOSES", plan.stakes, labels))
    }

    parts.push("Not enough: {with_mebibytes(bytes - plan.release.released.ram)} short.\n")
  }

  Advice { text: parts.join("\n"), is_enough: plan.is_enough }
}

fn stake_table(heading: Str, stakes: [Stake], labels: Labels) -> Text {
  var table = Table(["PROCESS", heading], label_columns: 1)
  for stake in stakes { table.add([labels.of(stake.pid)], [stake.bytes]) }
  table.text()
}

pub fn comparison(take paired: Paired) -> Text {
  found = growth.explain(paired)
  summary = "Before: {describe(found.before)}.\nAfter:  {describe(found.after)}.\n\n"
  if found.changes.is_empty() { return summary + "No region's share has changed.\n" }

  summary + cause_table(found.changes) + "\n" + change_table(found.changes)
}

fn cause_table(changes: [Change]) -> Text {
  var by_cause = Map<Cause, Amount>()
  for change in changes {
    edit amount = by_cause.get_or_insert(change.cause, Amount {})
    amount = amount.plus(change.amount)
  }

  var table = Table(["CAUSE", "RAM", "SWAP"], label_columns: 1, shows_plus: true)
  for entry in by_cause.entry_list().sorted_by(each => -each.value.ram) {
    table.add([entry.key.description], figures(entry.value))
  }

  table.add(["total"], figures(total_of(changes)))
  table.text()
}

// The process that grew most comes first, and so does each process's largest growth.
fn change_table(changes: [Change]) -> Text {
  var by_process = Map<Text, List<Change>>()
  for run in changes.chunks_by(change => (change.owner.pid, change.owner.process[..])) {
    by_process.get_or_insert(label(run[0].owner.pid, run[0].owner.process), []).extend(run)
  }

  for _, edit own in by_process { own.sort_by_int(change => -change.amount.ram) }
  var groups = by_process.map((process, own) => (process[..], total_of(own), own[..]))
  groups.sort_by(((_, total, _)) => -total.ram)

  var table =
    Table(["PROCESS", "REGION", "CAUSE", "RAM", "SWAP"], label_columns: 3, shows_plus: true)
  for (process, total, own) in groups {
    table.add([process, "", "total"], figures(total))
    for change in own {
      table.add(["", change.owner.region, change.cause.description], figures(change.amount))
    }
  }

  table.text()
}

fn total_of(changes: [Change]) -> Amount {
  Amount {
    ram: changes.sum(change => change.amount.ram),
    swap: changes.sum(change => change.amount.swap),
  }
}

fn label(pid: Pid, name: Str) -> Text { "{pid} {name}" }

// Counting uses up the capture, so a report first keeps the labels that it may need.
type Labels { by_pid: Map<Pid, Text> }

fn Labels.new(capture: Capture, pids: [Pid]) -> Labels {
  Labels { by_pid: Map.of(pids, pid => (pid, label(pid, capture.name_of(pid)))) }
}

fn Labels.of(self, pid: Pid) -> Str { @by_pid.get(pid) else panic("every process has a label") }

fn Labels.list(self, group: Set<Pid>) -> Text {
  group.keys().sorted().map(pid => @of(pid)).join(", ")
}

fn usage_figures(used: Usage) -> [Int; 6] {
  [used.resident, used.private, used.proportional, used.aliased, used.swapped, used.swap_share]
}

fn figures(amount: Amount) -> [Int; 2] { [amount.ram, amount.swap] }

fn describe(amount: Amount) -> Text {
  "{with_mebibytes(amount.ram)} of RAM and {with_mebibytes(amount.swap)} of swap"
}

fn with_mebibytes(bytes: Int) -> Text {
  "{bytes.with_commas()} bytes ({(F64(bytes) / F64(1 << 20)).to_fixed(1)} MiB)"
}
