// Arguments, streams and exit codes. The tests of what each command prints are in end_to_end/.
import server/scenarios { run_command, start_command }
import ./end_to_end/tool { menu, refused, with_tool }
import ./helpers

test "an amount is digits and an optional unit, from 1 to 2^62 bytes" {
  expect parse_amount("1") == 1 and parse_amount("0000000000000000000000010K") == 10_240
  expect parse_amount("3M") == 3_145_728 and parse_amount("2G") == 2_147_483_648
  for (unit, bits) in [("", 0), ("K", 10), ("M", 20), ("G", 30)] {
    most = 1 << (62 - bits)
    expect parse_amount("{most}{unit}") == 1 << 62
    for digits in ["{most + 1}", "18446744073709551617", "0", "", "+1", "-1", " 1", "1 ", "1_0"] {
      expect parse_amount("{digits}{unit}") is none
    }
  }

  for word in ["1k", "1T", "1KK", "1MB", "0x10", "1e3", "1,024", "１"] {
    expect parse_amount(word) is none
  }
}

test "a name stands for every process that has it, and a number is only a pid" {
  capture = helpers.parse("process 1 web\nprocess 2 1\nprocess 3 web\nend")
  expect find_processes(capture, ["web"]).keys() == [1, 3]
  expect find_processes(capture, ["1"]).keys() == [1]
}

test "a number that can't be a pid doesn't stand for a name" {
  capture = helpers.parse("process 1 0\nprocess 2 4294967296\nend")
  expect find_processes(capture, [each("0", "4294967296")]) fails Failure {
    fault: :bad_argument,
    ..,
  }
}

test "no number of any length finds a process by its name" (number: u64, zeros: u8, is_long: Bool) {
  word = "{"0".repeat(zeros % 3)}{number}{if is_long { "0".repeat(20) } else { "" }}"
  capture = helpers.parse("process 7 {word}\nend")
  if number == 7 and not is_long {
    expect find_processes(capture, [word]).keys() == [7]
  } else {
    expect find_processes(capture, [word]) fails Failure { fault: :bad_argument, .. }
  }
}

test "a capture can come from standard input, with CR LF or without a last newline" with scenarios {
  with_tool(() => {
    text = menu.utf8_lossy().trim().replace("\n", "\r\n")
    expect run_command("processes -", input: text) == run_command("processes menu")
  })
}

test "a mistake gets a message and an exit code, and no figures" with scenarios {
  with_tool(() => {
    expect run_command("processes -", input: "process 1 a\nram 0 0 4K\nend\n")
      == refused(1, "-: line 2: a mapping has to come after its region")
    expect run_command("processes -", input: "process 1 a\n") == refused(
      1,
      "-: line 2: the capture stops without an end line, so it may have been cut short",
    )
    expect run_command("processes gone") == refused(2, "gone: no such file or folder")
    expect run_command("regions menu web 9") == refused(2, "the capture has no process \"9\"")
    expect run_command("").exit_code == 2
  })
}

test "a reader that goes away ends the tool with 141" with scenarios {
  with_tool(() => {
    process = start_command(each("processes menu", "free menu 1G ads"))
    process.close_output()
    expect process.wait_for_exit(1m) == 141
  })
}
