// These tests run the real main on a simulated machine.
import sim
import server/scenarios { CommandResult, run_command, start_command, write_file }
import ./crowd { crowd }
import ./helpers

const menu: [u8] = embed "../examples/menu.capture"
const video_ad: [u8] = embed "../examples/video-ad.capture"

fn with_tool(scene: fn()) {
  scenarios.run(main, autostart: false, () => {
    write_file("menu", menu)
    write_file("video-ad", video_ad)
    scene()
  })
}

fn printed(text: Str) -> CommandResult { CommandResult { stdout: "{text}\n" } }

fn refused(exit_code: u8, message: Str) -> CommandResult {
  CommandResult { exit_code, stderr: "whoowns: {message}\n" }
}

test "processes lists each process, and what's really in use" with scenarios {
  with_tool(() => {
    expect run_command("processes menu") == printed("""
      PROCESS      RESIDENT      PRIVATE  PROPORTIONAL    ALIASED     SWAPPED  SWAP SHARE
      410 game  436,207,616  335,282,176   368,967,680          0   8,388,608   8,388,608
      522 ads   205,783,040   20,971,520    96,600,064          0           0           0
      523 web   224,395,264   39,845,888   115,343,360  8,388,608   4,194,304   4,194,304
      total     866,385,920  396,099,584   580,911,104  8,388,608  12,582,912  12,582,912

      In use: 580,911,104 bytes (554.0 MiB) of RAM and 12,582,912 bytes (12.0 MiB) of swap.
      """)
  })
}

test "regions lists the chosen processes, or all of them" with scenarios {
  with_tool(() => {
    expect run_command("regions menu web") == printed("""
      PROCESS  REGION            ADDRESSES             RESIDENT     PRIVATE  PROPORTIONAL    ALIASED    SWAPPED  SWAP SHARE
      523 web  heap              20000000-40000000   48,234,496  31,457,280    39,845,888          0  4,194,304   4,194,304
      523 web  jit code          48000000-48800000    8,388,608   8,388,608     8,388,608          0          0           0
      523 web  jit writable      49000000-49800000            0           0             0  8,388,608          0           0
      523 web  libwebview.so     60000000-64000000   67,108,864           0    33,554,432          0          0           0
      523 web  system libraries  70000000-76000000  100,663,296           0    33,554,432          0          0           0
      total                                         224,395,264  39,845,888   115,343,360  8,388,608  4,194,304   4,194,304
      """)
    expect run_command("regions menu 523 web") == run_command("regions menu web")
    expect run_command("regions menu") == run_command("regions menu web 410 ads")
  })
}

test "close says what would be released, and why the rest wouldn't" with scenarios {
  with_tool(() => {
    expect run_command("close menu game") == printed("""
      Closing 410 game would release 333,447,168 bytes (318.0 MiB) of RAM and 8,388,608 bytes (8.0 MiB) of swap.

                                                           RAM       SWAP
      released                                     333,447,168  8,388,608
      still used by other processes                100,925,440          0
      held in large pages that others use part of    1,835,008          0
      total that the group maps                    436,207,616  8,388,608
      """)
    expect run_command("close menu web 522 ads").stdout
      .starts_with("Closing 522 ads, 523 web would release 144,703,488 bytes (138.0 MiB) of RAM")
    expect run_command("close menu game gam") == refused(2, "the capture has no process \"gam\"")
    expect run_command("close menu").exit_code == 2
  })
}

test "growth explains the change by cause, and then by process and region" with scenarios {
  with_tool(() => {
    expect run_command("growth menu video-ad") == printed("""
      Before: 580,911,104 bytes (554.0 MiB) of RAM and 12,582,912 bytes (12.0 MiB) of swap.
      After:  685,768,704 bytes (654.0 MiB) of RAM and 29,360,128 bytes (28.0 MiB) of swap.

      CAUSE                                        RAM         SWAP
      process started                      +75,497,472            0
      mapped private pages                 +62,914,560            0
      shared pages became private copies    +4,194,304            0
      shared with fewer processes           +4,194,304            0
      swapped out                          -16,777,216  +16,777,216
      shared with more processes           -25,165,824            0
      total                               +104,857,600  +16,777,216

      PROCESS    REGION            CAUSE                                       RAM         SWAP
      640 video                    total                               +75,497,472            0
                 decoder buffers   process started                     +50,331,648            0
                 system libraries  process started                     +25,165,824            0
      522 ads                      total                               +58,720,256            0
                 heap              mapped private pages                +62,914,560            0
                 heap              shared pages became private copies   +4,194,304            0
                 system libraries  shared with more processes           -8,388,608            0
      523 web                      total                                -4,194,304            0
                 heap              shared with fewer processes          +4,194,304            0
                 system libraries  shared with more processes           -8,388,608            0
      410 game                     total                               -25,165,824  +16,777,216
                 system libraries  shared with more processes           -8,388,608            0
                 heap              swapped out                         -16,777,216  +16,777,216
      """)
    expect run_command("growth menu menu").stdout.ends_with("No region's share has changed.\n")
    expect run_command("growth - -") == refused(2, "only one capture can be standard input")
  })
}

test "a name stands for every process that has it, and a number is only a pid" {
  capture = helpers.parse("process 1 web\nprocess 2 1\nprocess 3 web\nend")
  expect find_processes(capture, ["web"]).keys() == [1, 3]
  expect find_processes(capture, ["1"]).keys() == [1]
}

test "a number that can't be a pid doesn't stand for a name" {
  capture = helpers.parse("process 1 0\nprocess 2 4294967296\nend")
  expect find_processes(capture, [each("0", "4294967296")]) fails Failure {
    fault: :bad_argument,
    ..,
  }
}

test "no number of any length finds a process by its name" (number: u64, zeros: u8, is_long: Bool) {
  word = "{"0".repeat(zeros % 3)}{number}{if is_long { "0".repeat(20) } else { "" }}"
  capture = helpers.parse("process 7 {word}\nend")
  if number == 7 and not is_long {
    expect find_processes(capture, [word]).keys() == [7]
  } else {
    expect find_processes(capture, [word]) fails Failure { fault: :bad_argument, .. }
  }
}

test "a capture can come from standard input, with CR LF or without a last newline" with scenarios {
  with_tool(() => {
    text = menu.utf8_lossy().trim().replace("\n", "\r\n")
    expect run_command("processes -", input: text) == run_command("processes menu")
  })
}

test "a mistake gets a message and an exit code, and no figures" with scenarios {
  with_tool(() => {
    expect run_command("processes -", input: "process 1 a\nram 0 0 4K\nend\n")
      == refused(1, "-: line 2: a mapping has to come after its region")
    expect run_command("processes -", input: "process 1 a\n") == refused(
      1,
      "-: line 2: the capture stops without an end line, so it may have been cut short",
    )
    expect run_command("processes gone") == refused(2, "gone: no such file or folder")
    expect run_command("regions menu web 9") == refused(2, "the capture has no process \"9\"")
    expect run_command("").exit_code == 2
  })
}

fn refused_as_changed() -> CommandResult { refused(2, "capture: it has changed since it was read") }

// Two processes that share their only page, with a comment of this size between them.
fn sharing(address: Str, gap: Size) -> Text {
  page = "region 0 1000 heap\nram 0 {address} 4K"
  "process 1 game\n{page}\n#{" ".repeat(gap)}\nprocess 2 ads\n{page}\nend\n"
}

test "a shared page isn't released because the capture was rewritten meanwhile" with scenarios {
  with_tool(() => {
    // A small file is read in order, and a large one in chunks.
    gap = each(5000, 300_000)
    write_file("capture", sharing("1000", gap))
    operation = each(1..=16)
    (result, rewrite) = sim.pause_at_file_operation(
      operation,
      1m,
      () => run_command("close capture game"),
      _ => write_file("capture", sharing("2000", gap)),
    )

    if operation == 16 { expect rewrite is none }  // So no operation was left out.
    expect result.stdout.starts_with("Closing 1 game would release 0 bytes")
      or result == refused_as_changed()
  })
}

type Meddling = overwrite | overwrite_same_size | cut_short | add_to

// Changes the file "capture", which holds `was`. `other` is a different capture.
fn meddle(meddling: Meddling, was: Str, other: Str) {
  match meddling {
    :overwrite => write_file("capture", other)
    :overwrite_same_size => write_file("capture", was.replace("1000 4K", "2000 4K"))
    :cut_short => write_file("capture", was[..was.size / 2])
    :add_to => write_file("capture", was + other)
  }
}

test "however a file changes during a run, any answer is for one version of it" with scenarios {
  with_tool(() => {
    command = each("regions capture", "growth capture menu", "growth menu capture")
    (meddling, comment) = (each(Meddling.all), "#{" ".repeat(each(0, 70_000))}\n")
    was = crowd(1).replace("process", "{comment}process")
    other = crowd(1, 1).replace("process", "{comment}process")
    write_file("capture", was)
    earlier = run_command(command)
    expect earlier.exit_code == 0

    var operation = 1
    loop {
      (result, meddled) = sim.pause_at_file_operation(
        operation,
        1m,
        () => run_command(command),
        _ => meddle(meddling, was, other),
      )

      expect [earlier, run_command(command), refused_as_changed()].has(result)
      if meddled is none { break }
      write_file("capture", was)
      operation += 1
    }
  })
}

test "a reader that goes away ends the tool with 141" with scenarios {
  with_tool(() => {
    process = start_command("processes menu")
    process.close_output()
    expect process.wait_for_exit(1m) == 141
  })
}
