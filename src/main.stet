// The command line of whoowns. Only this module and input read or write anything.
import cli
import cores
import io
import system
import ./capture { Capture }
import ./input { LoadError, Named }
import ./parser
import ./report
import ./scanner { Detail }
import ./scope { Scope }
import ./units { Pid }

// Shows who owns the memory in a capture of page tables. A capture is a file, or - for standard
// input, and a process is a pid or a name. Names are read as if the invisible marks U+200E, U+200F
// and U+061C weren't in them.
//
// regions and close take --region NAME, to count only the regions that have exactly that name, as
// in `whoowns close menu.capture ads web --region heap`. Repeat it to choose several names.
//
// free chooses which of the processes to close to release an amount of RAM, in bytes or with K, M
// or G, as in `whoowns free menu.capture 100M ads web`. With up to 20 candidates it finds the
// fewest. With up to 100 it does if three are enough, and with more, if one is. Otherwise it says
// that a smaller group may exist. It exits with 4 if all the candidates aren't enough.
type Command =
  | processes(capture: cli.FileOrDash)  // show what each process uses
  // show what each region uses
  | regions(capture: cli.FileOrDash, process: List<Text>, Narrowing)
  // show what closing these would release
  | close(capture: cli.FileOrDash, process: Group, Narrowing)
  // find which of these to close to release an amount
  | free(capture: cli.FileOrDash, amount: cli.AnyText, process: Group)
  | growth(before: cli.FileOrDash, after: cli.FileOrDash)  // explain what changed

type Group = List<Text> where it.size > 0

data Narrowing {
  names: List<cli.AnyText>,  // count only the regions that have exactly this name
}

Command is cli.Cli
Narrowing is cli.Cli { names as "--region NAME" }

table Fault    | exit_code: u8 {
  bad_capture  | 1
  bad_argument | 2
  lost_output  | 3
}

// This isn't a fault, since it comes with a whole answer.
const not_enough_code: u8 = 4

data Answer { text: Text, exit_code: u8 = 0 }
data Failure { fault: Fault, message: Text }

fn failure_of(error: LoadError) -> Failure {
  match error {
    :bad_capture(name, bad) => Failure { fault: :bad_capture, message: "{name}: {bad}" }
    :unreadable(reason) => Failure { fault: :bad_argument, message: reason.unquoted() }
  }
}

// A number is a pid, and any other word stands for every process that has that name.
fn find_processes(capture: Capture, words: [Text]) -> Set<Pid> {
  var by_name = Map<Text, List<Pid>>()
  for pid in capture.pids() { by_name.get_or_insert(capture.name_of(pid), []).push(pid) }

  // A word that's repeated is looked up once, since it may stand for many processes.
  var found = Set<Pid>()
  for word in Set.of(words.map(given => parser.without_marks(given))) {
    is_number = word.bytes.all(byte => byte.is_digit())
    if is_number and parser.parse_pid(word) is some(pid) and capture.has_pid(pid) {
      found.add(pid)
    } else if not is_number and by_name.get(word) is some(namesakes) {
      found.extend(namesakes)
    } else {
      fail Failure { fault: :bad_argument, message: "the capture has no process \"{word}\"" }
    }
  }

  found
}

fn find_scope(capture: Capture, narrowing: Narrowing) -> Scope {
  if narrowing.names.is_empty() { return :everything }

  names = narrowing.names.map(name => parser.without_marks(name.text()))
  scope = Scope.only(Set.of(names))
  var found = Set<Text>()
  for region in capture.regions {
    if scope.has(region) { found.add(region.name) }
  }

  if names.first_where(name => not found.has(name)) is some(unknown) {
    fail Failure { fault: :bad_argument, message: "the capture has no region \"{unknown}\"" }
  }

  scope
}

const max_amount = 1 << 62

fn parse_amount(word: [u8]) -> Int? {
  unit = match try word.last() {
    'K' => 1 << 10
    'M' => 1 << 20
    'G' => 1 << 30
    else => 1
  }

  digits = if unit == 1 { word } else { word[..word.size - 1] }
  units = try digits.parse_digits(10)
  if 1 <= units <= max_amount / unit { units * unit } else { none }
}

fn named(file: cli.FileOrDash) -> Named { Named { name: file.text(), path: file.path() } }

fn answer(command: Command) -> Answer {
  match command {
    :processes(file) => answer_processes(file)
    :regions(file, words, narrowing) => answer_regions(file, words, narrowing)
    :close(file, words, narrowing) => answer_close(file, words, narrowing)
    :free(file, amount, words) => answer_free(file, amount.text(), words)
    :growth(before, after) => answer_growth(before, after)
  }
}

fn answer_processes(file: cli.FileOrDash) -> Answer {
  Answer { text: report.processes(input.load(named(file), :process)) }
}

fn answer_regions(file: cli.FileOrDash, words: [Text], narrowing: Narrowing) -> Answer {
  capture = input.load(named(file), :region)
  chosen = if words.is_empty() { Set.of(capture.pids()) } else { find_processes(capture, words) }
  Answer { text: report.regions(capture, chosen, find_scope(capture, narrowing)) }
}

fn answer_close(file: cli.FileOrDash, words: [Text], narrowing: Narrowing) -> Answer {
  detail: Detail = if narrowing.names.is_empty() { :process } else { :region }
  capture = input.load(named(file), detail)
  group = find_processes(capture, words)
  Answer { text: report.closing(capture, group, find_scope(capture, narrowing)) }
}

fn answer_free(file: cli.FileOrDash, amount: Str, words: [Text]) -> Answer {
  bytes = parse_amount(amount) else fail Failure {
    fault: :bad_argument,
    message: "\"{amount}\" isn't an amount from 1 to 2^62 bytes, such as 4096 or 100M",
  }

  capture = input.load(named(file), :process)
  advice = report.what_to_close(capture, find_processes(capture, words), bytes)
  Answer { text: advice.text, exit_code: if advice.is_enough { 0 } else { not_enough_code } }
}

fn answer_growth(before: cli.FileOrDash, after: cli.FileOrDash) -> Answer {
  if before.file() is none and after.file() is none {
    fail Failure { fault: :bad_argument, message: "only one capture can be standard input" }
  }

  Answer { text: report.comparison(input.load_pair(named(before), named(after))) }
}

// Returns the exit code.
fn run(command: Command) -> u8 {
  output = answer(command) catch LoadError(error) { fail failure_of(error) }
  io.with_stdout(add => add(output.text)) catch e {
    fail Failure { fault: :lost_output, message: "the output is incomplete: {e.text()}" }
  }

  output.exit_code
}

fn main() -> u8 {
  cores.use_huge_pages()
  command = cli.read<Command>("whoowns") catch e { return cli.report(e) }
  run(command) catch e {
    io.report(e.fault.exit_code, "whoowns: {system.unquoted_line(e.message)}")
  }
}
