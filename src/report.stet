// Words each command's answer. Figures are in exact bytes, so that the columns add up.
import unicode { Align }
import ./capture { Amount, Capture, Pid }
import ./causes { Cause }
import ./growth { Change }
import ./pairing { Paired }
import ./release
import ./usage { Usage }

const usage_headings: List<Text> = [
  "RESIDENT", "PRIVATE", "PROPORTIONAL", "ALIASED", "SWAPPED", "SWAP SHARE",
]

pub fn processes(take capture: Capture) -> Text {
  labels = labels_of(capture)
  survey = usage.survey(capture)
  var rows: List<List<Text>> = [["PROCESS"] + usage_headings]
  for pid, used in survey.by_process { rows.push([label_in(labels, pid)] + usage_cells(used)) }
  rows.push(["total"] + usage_cells(survey.total))

  format_table(rows, label_columns: 1) + "\nIn use: {describe(survey.in_use)}.\n"
}

pub fn regions(take capture: Capture, chosen: Set<Pid>) -> Text {
  (labels, listed) = (labels_of(capture), copy capture.regions)
  survey = usage.survey(capture)
  var rows: List<List<Text>> = [["PROCESS", "REGION", "ADDRESSES"] + usage_headings]
  var total = Usage {}
  for index, region in listed {
    if not chosen.has(region.pid) { continue }
    used = survey.by_region[index]
    addresses = "{region.start.hex(8)}-{region.end.hex(8)}"
    rows.push([label_in(labels, region.pid), region.name, addresses] + usage_cells(used))
    total.add(used)
  }

  rows.push(["total", "", ""] + usage_cells(total))
  format_table(rows, label_columns: 3)
}

pub fn closing(take capture: Capture, group: Set<Pid>) -> Text {
  members = group.keys().sorted().map(pid => label(capture, pid)).join(", ")
  found = release.if_closed(capture, group)
  rows: List<List<Text>> = [
    ["", "RAM", "SWAP"],
    ["released"] + amount_cells(found.released),
    ["still used by other processes"] + amount_cells(found.shared),
    ["held in large pages that others use part of"] + amount_cells(found.pinned),
    ["total that the group maps"] + amount_cells(found.mapped()),
  ]

  "Closing {members} would release {describe(found.released)}.\n\n"
    + format_table(rows, label_columns: 1)
}

pub fn comparison(take paired: Paired) -> Text {
  found = growth.explain(paired)
  summary = "Before: {describe(found.before)}.\nAfter:  {describe(found.after)}.\n\n"
  if found.changes.is_empty() { return summary + "No region's share has changed.\n" }

  summary + cause_table(found.changes) + "\n" + change_table(found.changes)
}

fn cause_table(changes: [Change]) -> Text {
  var by_cause = Map<Cause, Amount>()
  for change in changes {
    edit amount = by_cause.get_or_insert(change.cause, Amount {})
    amount = amount.plus(change.amount)
  }

  var rows: List<List<Text>> = [["CAUSE", "RAM", "SWAP"]]
  for entry in by_cause.entry_list().sorted_by(each => -each.value.ram) {
    rows.push([entry.key.description] + change_cells(entry.value))
  }

  rows.push(["total"] + change_cells(total_of(changes)))
  format_table(rows, label_columns: 1)
}

// The process that grew most comes first, and so does each process's largest growth.
fn change_table(changes: [Change]) -> Text {
  by_process = changes.group_by(change => "{change.owner.pid} {change.owner.process}")
  var groups = by_process.map((process, own) => (process, total_of(own), own))
  groups.sort_by(((_, total, _)) => -total.ram)

  var rows: List<List<Text>> = [["PROCESS", "REGION", "CAUSE", "RAM", "SWAP"]]
  for (process, total, own) in groups {
    rows.push([process, "", "total"] + change_cells(total))
    for change in own.sorted_by(each => -each.amount.ram) {
      rows.push(["", change.owner.region, change.cause.description] + change_cells(change.amount))
    }
  }

  format_table(rows, label_columns: 3)
}

fn total_of(changes: [Change]) -> Amount {
  Amount {
    ram: changes.sum(change => change.amount.ram),
    swap: changes.sum(change => change.amount.swap),
  }
}

fn label(capture: Capture, pid: Pid) -> Text { "{pid} {capture.name_of(pid)}" }

fn labels_of(capture: Capture) -> Map<Pid, Text> {
  Map.of(capture.pids(), pid => (pid, label(capture, pid)))
}

fn label_in(labels: Map<Pid, Text>, pid: Pid) -> Text {
  labels.get(pid) else panic("every process has a label")
}

fn usage_cells(used: Usage) -> List<Text> {
  [used.resident, used.private, used.proportional, used.aliased, used.swapped, used.swap_share].map(
    bytes => bytes.with_commas()
  )
}

fn amount_cells(amount: Amount) -> List<Text> {
  [amount.ram.with_commas(), amount.swap.with_commas()]
}

fn change_cells(change: Amount) -> List<Text> {
  [change.ram, change.swap].map(bytes => "{if bytes > 0 { "+" } else { "" }}{bytes.with_commas()}")
}

fn describe(amount: Amount) -> Text {
  "{with_mebibytes(amount.ram)} of RAM and {with_mebibytes(amount.swap)} of swap"
}

fn with_mebibytes(bytes: Int) -> Text {
  "{bytes.with_commas()} bytes ({(F64(bytes) / F64(1 << 20)).to_fixed(1)} MiB)"
}

// The first row has the headings. The columns after the labels hold figures.
fn format_table(rows: [List<Text>], label_columns: Int) -> Text {
  alignments = List.filled_by(rows[0].size, column => if column < label_columns {
    Align.left
  } else {
    Align.right
  })

  unicode.format_table(rows, alignments)
}
