// Turns a capture's lines into statements, and those into a capture. README.md has the format.
import ./capture { Builder, Capture, Conflict }
import ./pages { Pages }
import ./units { PageBits, PageCount, Pid, Store, min_page_bits }
import ./zones { Block }

pub table Syntax | message: Str {
  unknown_line   | "a line has to start with process, region, ram, swap, end or #"
  bad_pid        | "expected a pid from 1 to 4294967295"
  bad_name       | "expected a name in UTF-8, with no control characters"
  bad_address    | "expected an address in hexadecimal, below 2^63"
  bad_page_size  | "expected a page size such as 4K, 2M or 1G, which is a power of two from 4K to 2^52"
  bad_count      | "expected a count of pages from 1 to 4294967295"
  extra_words    | "the line has too many words"
  after_end      | "there's more after the end line"
  cut_short      | "the capture stops without an end line, so it may have been cut short"
}

pub type Problem = syntax(Syntax) | bad_character(Char) | conflict(Conflict)

pub data BadCapture { line_number: Int, problem: Problem }

BadCapture is Shown {
  fn text(self) -> Text {
    message: Text = match @problem {
      :syntax(syntax) => syntax.message
      :bad_character(c) => "{Syntax.bad_name.message}, but it has U+{Int(c).hex(4).upper_ascii()}"
      :conflict(conflict) => conflict.message
    }

    "line {@line_number}: {message}"
  }
}

// What a line says. That doesn't depend on the lines around it, so any core can work it out.
pub type Statement =
  | process(pid: Pid, name: Text)
  | region(start: Int, end: Int, name: Text)
  | mapping(virtual: Int, store: Store, address: Int, page_bits: PageBits, count: PageCount)
  | pages(Pages)                           // stands for a line for each page
  | block(Block<u8>, stretch_count: Size)  // has no line, and sorts the latest few `pages`
  | end
  | mistake(Problem)

// Consecutive lines of a capture. Each statement comes with how many of those lines are before it.
pub data Passage { statements: List<(Int, Statement)> = [], line_count: Int = 0 }

pub fn Passage.add(edit self, take next: Statement?) {
  lines_before = @line_count
  @line_count += match next {
    some(:pages(found)) => found.offsets.size
    some(:block(_, _)) => 0
    else => 1
  }

  if take next is some(statement) { @statements.push((lines_before, statement)) }
}

// Takes a capture's passages in order, and checks that their statements fit together.
pub type Parser { pub builder: Builder, lines_read: Int = 0, has_ended: Bool = false }

pub fn Parser.new() -> Parser { Parser { builder: Builder() } }

pub fn Parser.add(edit self, take passage: Passage) {
  for (lines_before, statement) in take passage.statements {
    var line_number = @lines_read + lines_before + 1
    @apply(statement, edit line_number) catch e {
      problem: Problem = match e {
        Syntax(syntax) => :syntax(syntax)
        Conflict(conflict) => :conflict(conflict)
        Problem(mistake) => mistake
      }

      fail BadCapture { line_number, problem }
    }
  }

  @lines_read += passage.line_count
}

// Call this when the text has run out.
pub fn Parser.check_ended(self) {
  if not @has_ended {
    fail BadCapture { line_number: @lines_read + 1, problem: :syntax(:cut_short) }
  }
}

// Moves `line_number` on to the line that's at fault, if the statement has several.
fn Parser.apply(edit self, take statement: Statement, edit line_number: Int) {
  if @has_ended { fail Syntax.after_end }

  match take statement {
    :process(pid, name) => @builder.add_process(pid, name)
    :region(start, end, name) => @builder.add_region(start, end, name)
    :mapping(virtual, store, address, page_bits, count) =>
      @builder.add_mapping(virtual, store, address, page_bits, count)
    :pages(found) if @builder.has_room_for(found) => @builder.add_stretch(found)
    :block(block, stretch_count) => @builder.add_block(block, stretch_count)
    :pages(found) => {
      // One of them is at fault. That isn't for its frame, since any frame is valid.
      for index in 0..found.offsets.size {
        @builder.add_mapping(found.virtual(index), :ram, 0, min_page_bits, 1)
        line_number += 1
      }

      panic("the builder should refuse a page that it has no room for")
    }
    :end => {
      @builder.end_process()
      @has_ended = true
    }
    :mistake(problem) => fail problem
  }
}

// Returns none for a blank line or a comment.
pub fn parse_line(line: [u8]) -> Statement? {
  var words = Words { rest: line }
  keyword = words.next()
  if keyword.is_empty() or keyword[0] == '#' { return none }
  parse_statement(keyword, edit words) catch e {
    match e {
      Syntax(syntax) => Statement.mistake(:syntax(syntax))
      Problem(problem) => Statement.mistake(problem)
    }
  }
}

fn parse_statement(keyword: [u8], edit words: Words) -> Statement {
  if keyword == "ram" {
    parse_mapping(:ram, edit words)
  } else if keyword == "swap" {
    parse_mapping(:swap, edit words)
  } else if keyword == "region" {
    start = parse_address(words.next())
    end = parse_address(words.next())
    :region(start, end, parse_name(words.rest))
  } else if keyword == "process" {
    pid = parse_pid(words.next()) else fail Syntax.bad_pid
    :process(pid, parse_name(words.rest))
  } else if keyword == "end" {
    words.expect_end()
    :end
  } else {
    fail Syntax.unknown_line
  }
}

fn parse_mapping(store: Store, edit words: Words) -> Statement {
  virtual = parse_address(words.next())
  address = parse_address(words.next())
  page_bits = parse_page_size(words.next()) else fail Syntax.bad_page_size
  count = parse_count(words.next()) else fail Syntax.bad_count
  words.expect_end()
  :mapping(virtual, store, address, page_bits, count)
}

// The part of a line that hasn't been read yet.
type Words { rest: [u8] }

// Returns an empty word at the end of the line. Words are short, so plain loops find them fastest.
fn Words.next(edit self) -> [u8] {
  line = @rest
  var start = 0
  while start < line.size and is_blank(line[start]) { start += 1 }
  var end = start
  while end < line.size and not is_blank(line[end]) { end += 1 }
  @rest = line[end..]
  line[start..end]
}

fn Words.expect_end(self) {
  if not @rest.all(is_blank) { fail Syntax.extra_words }
}

fn is_blank(byte: u8) -> Bool { byte is ' ' | '\t' }

pub fn parse_pid(word: [u8]) -> Pid? { Pid.of(try word.parse_digits(10)) }

// It's trimmed last, since there may be blanks between a mark and the rest of the name.
fn parse_name(rest: [u8]) -> Text {
  unmarked = without_marks(rest.utf8() else fail Syntax.bad_name)
  name = unmarked.trim()
  if name.is_empty() { fail Syntax.bad_name }
  if name.chars.first_where(c => c.is_unsafe_to_print()) is some(refused) {
    fail Problem.bad_character(refused)
  }

  name
}

// Leaves out the invisible marks of text direction that Hebrew and Arabic labels can have.
pub fn without_marks(name: Str) -> Text {
  if name.is_ascii() { return name }
  name.replace("\u{200e}", "").replace("\u{200f}", "").replace("\u{61c}", "")
}

fn parse_address(word: [u8]) -> Int {
  (word.strip_prefix("0x") else word).parse_digits(16) else fail Syntax.bad_address
}

fn parse_page_size(word: [u8]) -> PageBits? {
  unit_bits = match try word.last() {
    'K' => 10
    'M' => 20
    'G' => 30
    else => return none
  }

  units = try word[..word.size - 1].parse_digits(10)
  if not units.is_power_of_two() { return none }
  PageBits.of(units.trailing_zeros() + unit_bits)
}

fn parse_count(word: [u8]) -> PageCount? {
  if word.is_empty() { 1 } else { PageCount.of(try word.parse_digits(10)) }
}
