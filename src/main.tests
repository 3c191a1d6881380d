// These tests run the real main on a simulated machine.
import random
import sim
import server/scenarios { CommandResult, run_command, start_command, write_file }
import ./crowd { crowd }
import ./helpers

const menu: [u8] = embed "../examples/menu.capture"
const video_ad: [u8] = embed "../examples/video-ad.capture"

fn with_tool(scene: fn()) {
  scenarios.run(main, autostart: false, () => {
    write_file("menu", menu)
    write_file("video-ad", video_ad)
    scene()
  })
}

fn printed(text: Str) -> CommandResult { CommandResult { stdout: "{text}\n" } }

fn fell_short(text: Str) -> CommandResult { CommandResult { ..printed(text), exit_code: 4 } }

fn refused(exit_code: u8, message: Str) -> CommandResult {
  CommandResult { exit_code, stderr: "whoowns: {message}\n" }
}

test "processes lists each process, and what's really in use" with scenarios {
  with_tool(() => {
    expect run_command("processes menu") == printed("""
      PROCESS      RESIDENT      PRIVATE  PROPORTIONAL    ALIASED     SWAPPED  SWAP SHARE
      410 game  436,207,616  335,282,176   368,967,680          0   8,388,608   8,388,608
      522 ads   205,783,040   20,971,520    96,600,064          0           0           0
      523 web   224,395,264   39,845,888   115,343,360  8,388,608   4,194,304   4,194,304
      total     866,385,920  396,099,584   580,911,104  8,388,608  12,582,912  12,582,912

      In use: 580,911,104 bytes (554.0 MiB) of RAM and 12,582,912 bytes (12.0 MiB) of swap.
      """)
  })
}

test "regions lists the chosen processes, or all of them" with scenarios {
  with_tool(() => {
    expect run_command("regions menu web") == printed("""
      PROCESS  REGION            ADDRESSES             RESIDENT     PRIVATE  PROPORTIONAL    ALIASED    SWAPPED  SWAP SHARE
      523 web  heap              20000000-40000000   48,234,496  31,457,280    39,845,888          0  4,194,304   4,194,304
      523 web  jit code          48000000-48800000    8,388,608   8,388,608     8,388,608          0          0           0
      523 web  jit writable      49000000-49800000            0           0             0  8,388,608          0           0
      523 web  libwebview.so     60000000-64000000   67,108,864           0    33,554,432          0          0           0
      523 web  system libraries  70000000-76000000  100,663,296           0    33,554,432          0          0           0
      total                                         224,395,264  39,845,888   115,343,360  8,388,608  4,194,304   4,194,304
      """)
    expect run_command("regions menu 523 web") == run_command("regions menu web")
    expect run_command("regions menu") == run_command("regions menu web 410 ads")
  })
}

test "close says what would be released, and why the rest wouldn't" with scenarios {
  with_tool(() => {
    expect run_command("close menu game") == printed("""
      Closing 410 game would release 333,447,168 bytes (318.0 MiB) of RAM and 8,388,608 bytes (8.0 MiB) of swap.

                                                           RAM       SWAP
      released                                     333,447,168  8,388,608
      still used by other processes                100,925,440          0
      held in large pages that others use part of    1,835,008          0
      total that the group maps                    436,207,616  8,388,608
      """)
    expect run_command("close menu web 522 ads").stdout
      .starts_with("Closing 522 ads, 523 web would release 144,703,488 bytes (138.0 MiB) of RAM")
    expect run_command("close menu game gam") == refused(2, "the capture has no process \"gam\"")
    expect run_command("close menu").exit_code == 2
  })
}

const named_regions = """
  process 410 game
   region 20000000 30000000 heap
    ram 20000000 40000000 2048K 4
    swap 21000000 0 4K 256
   region 50000000 50400000 frame buffers
    ram 50000000 60000000 2048K 2
   region 70000000 70400000 libc.so
    ram 70000000 10000000 4K 256
  process 522 ads
   region 20000000 30000000 heap
    ram 20000000 70000000 4K 512
    ram 22000000 72000000 4K 256
   region 30000000 31000000 heap 2
    ram 30000000 74000000 4K 128
   region 50000000 50400000 frame buffers
    ram 50000000 60000000 4K 128
   region 60000000 61000000 libwebview.so
    ram 60000000 30000000 4K 1024
   region 70000000 70400000 libc.so
    ram 70000000 10000000 4K 256
  process 523 web
   region 20000000 30000000 heap
    ram 20000000 80000000 4K 768
    ram 22000000 72000000 4K 256
    swap 24000000 1000000 4K 512
   region 60000000 61000000 libwebview.so
    ram 60000000 30000000 4K 1536
   region 68000000 69000000 heap
    ram 68000000 90000000 4K 1
    ram 68001000 9000e000 4K 1
    ram 68002000 90008000 4K 1
    ram 68003000 90002000 4K 1
    ram 68004000 90010000 4K 1
    ram 68005000 9000a000 4K 1
    ram 68006000 90004000 4K 1
    ram 68007000 90012000 4K 1
    ram 68008000 9000c000 4K 1
    ram 68009000 90006000 4K 1
   region 70000000 70400000 libc.so
    ram 70000000 10000000 4K 256
  end
  """

test "regions lists only the regions that have a chosen name" with scenarios {
  with_tool(() => {
    write_file("phone", named_regions)
    expect run_command("regions phone --region libwebview.so") == printed("""
      PROCESS  REGION         ADDRESSES            RESIDENT    PRIVATE  PROPORTIONAL  ALIASED  SWAPPED  SWAP SHARE
      522 ads  libwebview.so  60000000-61000000   4,194,304          0     2,097,152        0        0           0
      523 web  libwebview.so  60000000-61000000   6,291,456  2,097,152     4,194,304        0        0           0
      total                                      10,485,760  2,097,152     6,291,456        0        0           0
      """)
    expect run_command("regions --region libc.so phone web --region heap") == printed("""
      PROCESS  REGION   ADDRESSES           RESIDENT    PRIVATE  PROPORTIONAL  ALIASED    SWAPPED  SWAP SHARE
      523 web  heap     20000000-30000000  4,194,304  3,145,728     3,670,016        0  2,097,152   2,097,152
      523 web  heap     68000000-69000000     40,960     40,960        40,960        0          0           0
      523 web  libc.so  70000000-70400000  1,048,576          0       349,525        0          0           0
      total                                5,283,840  3,186,688     4,060,501        0  2,097,152   2,097,152
      """)
    expect run_command("regions phone game --region libwebview.so") == printed("""
      PROCESS  REGION  ADDRESSES  RESIDENT  PRIVATE  PROPORTIONAL  ALIASED  SWAPPED  SWAP SHARE
      total                              0        0             0        0        0           0
      """)
    expect run_command("regions phone --region heap --region heap")
      == run_command("regions phone --region heap")
  })
}

test "close counts only what the group maps in the chosen regions" with scenarios {
  with_tool(() => {
    write_file("phone", named_regions)
    expect run_command("close phone ads web --region heap") == printed("""
      Closing 522 ads, 523 web would release 6,332,416 bytes (6.0 MiB) of RAM and 2,097,152 bytes (2.0 MiB) of swap.

                                                         RAM       SWAP
      released                                     6,332,416  2,097,152
      still used by other processes                        0          0
      held in large pages that others use part of          0          0
      total that the group maps                    6,332,416  2,097,152

      Counting only: heap.
      """)
    expect run_command(
      "close phone --region libwebview.so --region heap 523 --region libwebview.so"
    )
      == printed("""
        Closing 523 web would release 5,283,840 bytes (5.0 MiB) of RAM and 2,097,152 bytes (2.0 MiB) of swap.

                                                            RAM       SWAP
        released                                      5,283,840  2,097,152
        still used by other processes                 5,242,880          0
        held in large pages that others use part of           0          0
        total that the group maps                    10,526,720  2,097,152

        Counting only: libwebview.so, heap.
        """)
    expect run_command("close phone game --region 'frame buffers'") == printed("""
      Closing 410 game would release 2,097,152 bytes (2.0 MiB) of RAM and 0 bytes (0.0 MiB) of swap.

                                                         RAM  SWAP
      released                                     2,097,152     0
      still used by other processes                  524,288     0
      held in large pages that others use part of  1,572,864     0
      total that the group maps                    4,194,304     0

      Counting only: frame buffers.
      """)
    expect run_command("close phone game --region 'heap 2'") == printed("""
      Closing 410 game would release 0 bytes (0.0 MiB) of RAM and 0 bytes (0.0 MiB) of swap.

                                                   RAM  SWAP
      released                                       0     0
      still used by other processes                  0     0
      held in large pages that others use part of    0     0
      total that the group maps                      0     0

      Counting only: heap 2.
      """)
  })
}

test "choosing every name gives the same figures as leaving the option out" with scenarios {
  with_tool(() => {
    names = Set.of(helpers.parse(menu).regions.map(region => region.name)).keys()
    options = names.map(name => "--region '{name}'").join(" ")
    group = each("game", "ads", "web", "ads web", "game ads web")
    expect run_command("regions menu {group} {options}") == run_command("regions menu {group}")
    whole = run_command("close menu {group}").stdout
    expect run_command("close menu {group} {options}")
      == printed("{whole}\nCounting only: {names.join(", ")}.")
  })
}

test "a region's name has to be whole, with the same capitals" with scenarios {
  with_tool(() => {
    write_file("phone", named_regions)
    command = each("regions phone", "close phone web")
    for name in ["libwebview", "Heap", "lib*", "web", "-x"] {
      expect run_command("{command} --region heap --region {name}")
        == refused(2, "the capture has no region \"{name}\"")
    }
  })
}

test "the other commands don't take --region" with scenarios {
  with_tool(() => {
    command = each("processes menu", "free menu 1M ads", "growth menu video-ad")
    result = run_command("{command} --region heap")
    expect result.exit_code == 2 and result.stdout == "" and result.stderr.contains("--region")
  })
}

// Each mapping is a line without its virtual address.
fn process_of(label: Str, mappings: [Str]) -> Text {
  var text = "process {label}\nregion 10000000 40000000 heap\n"
  for index, mapping in mappings {
    (store, some(rest)) = mapping.cut(' ') else panic("a mapping has several words")
    text.add("{store} {(0x1000_0000 + index * 0x200_0000).hex(1)} {rest}\n")
  }

  text
}

fn phone(processes: [Text]) -> Text { processes.join("") + "end\n" }

test "free finds a pair that releases more together than apart" with scenarios {
  with_tool(() => {
    write_file("phone", phone([
      process_of("410 game", ["ram 0 4K 4096", "ram 1000000 4K 2048"]),
      process_of("522 ads", ["ram 1000000 4K 2048", "ram 1e00000 4K 256", "ram 2800000 4K 2560"]),
      process_of("523 web", ["ram 1000000 4K 2048", "ram 2000000 4K 512", "ram 2800000 4K 2560"]),
      process_of("640 video", ["ram 1000000 4K 2048", "ram 3c00000 4K 1536"]),
    ]))
    expect run_command("free phone 13M ads web video") == printed("""
      Closing 522 ads, 523 web would release 13,631,488 bytes (13.0 MiB) of RAM and 0 bytes (0.0 MiB) of swap.

                                                          RAM  SWAP
      released                                     13,631,488     0
      still used by other processes                 8,388,608     0
      held in large pages that others use part of           0     0
      total that the group maps                    22,020,096     0

      PROCESS  LESS IF IT STAYS
      523 web        12,582,912
      522 ads        11,534,336
      """)
    expect run_command("free menu 100M ads web").stdout
      .starts_with(run_command("close menu ads web").stdout + "\nPROCESS")
  })
}

test "free breaks a tie by the most RAM, and then by the lower pids" with scenarios {
  with_tool(() => {
    text = phone([
      process_of("100 web", ["ram 0 4K 768"]),
      process_of("9 web", ["ram 400000 4K 512"]),
      process_of("30 web", ["ram 800000 4K 768"]),
      process_of("200 web", ["ram c00000 4K 1024"]),
    ])
    expect run_command("free - 5120K web 30", input: text) == printed("""
      Closing 30 web, 200 web would release 7,340,032 bytes (7.0 MiB) of RAM and 0 bytes (0.0 MiB) of swap.

                                                         RAM  SWAP
      released                                     7,340,032     0
      still used by other processes                        0     0
      held in large pages that others use part of          0     0
      total that the group maps                    7,340,032     0

      PROCESS  LESS IF IT STAYS
      200 web         4,194,304
      30 web          3,145,728
      """)
  })
}

test "free doesn't count swap, aliases or what's held in large pages" with scenarios {
  with_tool(() => {
    write_file("phone", phone([
      process_of("1 game", ["ram 0 4K 1"]),
      process_of("2 ads", ["ram 0 2048K 2", "swap 0 4K 2048"]),
      process_of("3 web", ["ram 800000 4K 512", "ram 800000 4K 512"]),
      process_of("4 video", ["ram 1000000 4K 768"]),
    ]))
    expect run_command("free phone 2097153 ads web video") == printed("""
      Closing 4 video would release 3,145,728 bytes (3.0 MiB) of RAM and 0 bytes (0.0 MiB) of swap.

                                                         RAM  SWAP
      released                                     3,145,728     0
      still used by other processes                        0     0
      held in large pages that others use part of          0     0
      total that the group maps                    3,145,728     0

      PROCESS  LESS IF IT STAYS
      4 video         3,145,728
      """)
  })
}

test "free says what else would help, if the candidates aren't enough" with scenarios {
  with_tool(() => {
    write_file("phone", phone([
      process_of("1 game", ["ram 0 4K 1", "ram 6400000 4K 256", "ram 1400000 4K 1024"]),
      process_of("2 ads", [
        "ram 0 2048K 2",
        "ram 800000 4K 1280",
        "ram 1400000 4K 1024",
        "swap 0 4K 2048",
      ]),
      process_of("3 web", ["ram 800000 4K 1280", "ram 1400000 4K 1024"]),
      process_of("4 launcher", ["ram 1400000 4K 1024"]),
    ]))
    expect run_command("free phone 1G ads") == fell_short("""
      Closing 2 ads would release 2,097,152 bytes (2.0 MiB) of RAM and 8,388,608 bytes (8.0 MiB) of swap.

                                                          RAM       SWAP
      released                                      2,097,152  8,388,608
      still used by other processes                 9,441,280          0
      held in large pages that others use part of   2,093,056          0
      total that the group maps                    13,631,488  8,388,608

      PROCESS  MORE IF IT CLOSES
      3 web            5,242,880
      1 game           3,145,728

      Not enough: 1,071,644,672 bytes (1022.0 MiB) short.
      """)

    // There's no table if it would have no rows.
    everything = run_command("close menu game ads web").stdout
    expect run_command("free menu 555M game ads web")
      == fell_short("{everything}\nNot enough: 1,048,576 bytes (1.0 MiB) short.")
  })
}

test "free finds the one that's enough, among 20 candidates or 21" with scenarios {
  with_tool(() => {
    var processes: List<Text> = [
      process_of("1 helper", ["ram 0 4K 1024"]),
      process_of("2 helper", ["ram 800000 4K 1536"]),
      process_of("3 helper", ["ram 800000 4K 1536"]),
    ]

    for pid in 4..=20 {
      processes.push(process_of("{pid} helper", ["ram 20{pid.hex(2)}000 4K 1"]))
    }

    processes.push(process_of("21 video", ["ram 2800000 4K 1"]))
    write_file("phone", phone(processes))
    expect run_command("free phone 4M helper") == printed("""
      Closing 1 helper would release 4,194,304 bytes (4.0 MiB) of RAM and 0 bytes (0.0 MiB) of swap.

                                                         RAM  SWAP
      released                                     4,194,304     0
      still used by other processes                        0     0
      held in large pages that others use part of          0     0
      total that the group maps                    4,194,304     0

      PROCESS   LESS IF IT STAYS
      1 helper         4,194,304
      """)
    expect run_command("free phone 4M helper video") == run_command("free phone 4M helper")

    // A candidate that's named twice counts once, and a shortfall has no note about smaller groups.
    expect run_command("free phone 4M helper 20") == run_command("free phone 4M helper")
    everything = run_command("close phone helper video").stdout
    expect run_command("free phone 10559489 helper video")
      == fell_short("{everything}\nNot enough: 1 bytes (0.0 MiB) short.")
  })
}

test "free spares the highest pid on a tie" with scenarios {
  with_tool(() => {
    var processes = List<Text>()
    for pid in 1..=21 {
      processes.push(process_of("{pid} helper", ["ram {pid.hex(1)}000 4K 1"]))
    }

    write_file("phone", phone(processes))
    expect run_command("free phone 8K helper") == printed("""
      Closing 1 helper, 2 helper would release 8,192 bytes (0.0 MiB) of RAM and 0 bytes (0.0 MiB) of swap.

                                                     RAM  SWAP
      released                                     8,192     0
      still used by other processes                    0     0
      held in large pages that others use part of      0     0
      total that the group maps                    8,192     0

      PROCESS   LESS IF IT STAYS
      1 helper             4,096
      2 helper             4,096
      """)
    expect run_command("free phone 16K helper") == printed(offer_of([1, 2, 3, 4], "4,096") + doubt)
  })
}

test "free closes one of 21 candidates, and not the twenty that share a bit more" with scenarios {
  with_tool(() => {
    sharers = List.filled_by(20, index => process_of("{index + 1} web", ["ram 100000 4K 101"]))
    write_file("phone", phone(sharers + [process_of("21 ads", ["ram 200000 4K 100"])]))
    expect run_command("free phone 400K web ads") == printed("""
      Closing 21 ads would release 409,600 bytes (0.4 MiB) of RAM and 0 bytes (0.0 MiB) of swap.

                                                       RAM  SWAP
      released                                     409,600     0
      still used by other processes                      0     0
      held in large pages that others use part of        0     0
      total that the group maps                    409,600     0

      PROCESS  LESS IF IT STAYS
      21 ads            409,600
      """)
  })
}

// What free prints for these helpers of the file "phone", if they all have the same stake.
fn offer_of(pids: [Int], stake: Str) -> Text {
  closed = run_command("close phone {pids.map(pid => "{pid}").join(" ")}").stdout
  rows = pids.map(pid => "{pid} helper  {stake.pad_start(16)}")
  "{closed}\nPROCESS   LESS IF IT STAYS\n{rows.join("\n")}"
}

const doubt = "\n\nWith more than 20 candidates, a smaller group may exist."

test "free tries groups of three among 100 candidates, but not among 101" with scenarios {
  with_tool(() => {
    var processes = List<Text>()
    for pid in 1..=100 {
      processes.push(match pid {
        1..=5 => process_of("{pid} helper", ["ram 100000 4K 20"])
        6..=8 => process_of("{pid} helper", ["ram 2{pid}0000 4K 4"])
        9 => process_of("9 helper", ["ram 290000 4K 4", "ram 300000 4K 1"])
        else => "process {pid} helper\n"
      })
    }

    write_file("phone", phone(processes + [process_of("101 video", ["ram 300000 4K 1"])]))
    expect run_command("free phone 48K helper") == printed(offer_of([6, 7, 8], "16,384"))
    expect run_command("free phone 48K helper video")
      == printed(offer_of([1, 2, 3, 4, 5], "81,920") + doubt)
    expect run_command("free phone 16K helper video") == printed(offer_of([6], "16,384"))
  })
}

test "free doesn't try groups of four among 21 candidates, and says so" with scenarios {
  with_tool(() => {
    var processes = List<Text>()
    for pid in 1..=21 {
      mapping = if pid <= 5 { "ram 100000 4K 100" } else { "ram {(0x40 + pid).hex(2)}0000 4K 4" }
      processes.push(process_of("{pid} helper", [mapping]))
    }

    write_file("phone", phone(processes))
    expect run_command("free phone 64K helper")
      == printed(offer_of([1, 2, 3, 4, 5], "409,600") + doubt)
  })
}

test "free quotes a bad amount, and has close's other errors" with scenarios {
  with_tool(() => {
    for amount in ["1.5G", "0", "-5M", "-M", "web"] {
      expect run_command("free menu {amount} ads")
        == refused(2, "\"{amount}\" isn't an amount from 1 to 2^62 bytes, such as 4096 or 100M")
    }

    expect run_command("free gone 0 ads") == run_command("free menu 0 ads")
    expect run_command("free menu 1M ads gam") == run_command("close menu ads gam")
    expect run_command("free gone 1M ads") == run_command("close gone ads")
    expect run_command("free - 1M a", input: "process 1 a\n")
      == run_command("close - a", input: "process 1 a\n")
    expect run_command("free menu 1M").exit_code == 2
  })
}

test "an amount is digits and an optional unit, from 1 to 2^62 bytes" {
  expect parse_amount("1") == 1 and parse_amount("0000000000000000000000010K") == 10_240
  expect parse_amount("3M") == 3_145_728 and parse_amount("2G") == 2_147_483_648
  for (unit, bits) in [("", 0), ("K", 10), ("M", 20), ("G", 30)] {
    most = 1 << (62 - bits)
    expect parse_amount("{most}{unit}") == 1 << 62
    for digits in ["{most + 1}", "18446744073709551617", "0", "", "+1", "-1", " 1", "1 ", "1_0"] {
      expect parse_amount("{digits}{unit}") is none
    }
  }

  for word in ["1k", "1T", "1KK", "1MB", "0x10", "1e3", "1,024", "１"] {
    expect parse_amount(word) is none
  }
}

test "growth explains the change by cause, and then by process and region" with scenarios {
  with_tool(() => {
    expect run_command("growth menu video-ad") == printed("""
      Before: 580,911,104 bytes (554.0 MiB) of RAM and 12,582,912 bytes (12.0 MiB) of swap.
      After:  685,768,704 bytes (654.0 MiB) of RAM and 29,360,128 bytes (28.0 MiB) of swap.

      CAUSE                                        RAM         SWAP
      process started                      +75,497,472            0
      mapped private pages                 +62,914,560            0
      shared pages became private copies    +4,194,304            0
      shared with fewer processes           +4,194,304            0
      swapped out                          -16,777,216  +16,777,216
      shared with more processes           -25,165,824            0
      total                               +104,857,600  +16,777,216

      PROCESS    REGION            CAUSE                                       RAM         SWAP
      640 video                    total                               +75,497,472            0
                 decoder buffers   process started                     +50,331,648            0
                 system libraries  process started                     +25,165,824            0
      522 ads                      total                               +58,720,256            0
                 heap              mapped private pages                +62,914,560            0
                 heap              shared pages became private copies   +4,194,304            0
                 system libraries  shared with more processes           -8,388,608            0
      523 web                      total                                -4,194,304            0
                 heap              shared with fewer processes          +4,194,304            0
                 system libraries  shared with more processes           -8,388,608            0
      410 game                     total                               -25,165,824  +16,777,216
                 system libraries  shared with more processes           -8,388,608            0
                 heap              swapped out                         -16,777,216  +16,777,216
      """)
    expect run_command("growth menu menu").stdout.ends_with("No region's share has changed.\n")
    expect run_command("growth - -") == refused(2, "only one capture can be standard input")
  })
}

test "a name stands for every process that has it, and a number is only a pid" {
  capture = helpers.parse("process 1 web\nprocess 2 1\nprocess 3 web\nend")
  expect find_processes(capture, ["web"]).keys() == [1, 3]
  expect find_processes(capture, ["1"]).keys() == [1]
}

test "a number that can't be a pid doesn't stand for a name" {
  capture = helpers.parse("process 1 0\nprocess 2 4294967296\nend")
  expect find_processes(capture, [each("0", "4294967296")]) fails Failure {
    fault: :bad_argument,
    ..,
  }
}

test "no number of any length finds a process by its name" (number: u64, zeros: u8, is_long: Bool) {
  word = "{"0".repeat(zeros % 3)}{number}{if is_long { "0".repeat(20) } else { "" }}"
  capture = helpers.parse("process 7 {word}\nend")
  if number == 7 and not is_long {
    expect find_processes(capture, [word]).keys() == [7]
  } else {
    expect find_processes(capture, [word]) fails Failure { fault: :bad_argument, .. }
  }
}

test "a mark of text direction in a name doesn't refuse the capture" with scenarios {
  with_tool(() => {
    write_file(
      "phone",
      """
        process 7 \u{200f}game
         region 10000 20000 heap
          ram 10000 0 4K 2
         region 20000 30000 level \u{200e}1.pak\u{61c}
          ram 20000 8000 4K 3
        process 8 ads
         region 20000 30000 level 1.pak
          ram 20000 8000 4K 1
        process 9 web
         region 20000 30000 level 1.pak
          ram 20000 20000 4K 1
        end
        """,
    )
    expect run_command("regions phone game ads\u{200f} --region 'level 1.pak'") == printed("""
      PROCESS  REGION       ADDRESSES          RESIDENT  PRIVATE  PROPORTIONAL  ALIASED  SWAPPED  SWAP SHARE
      7 game   level 1.pak  00020000-00030000    12,288    8,192        10,240        0        0           0
      8 ads    level 1.pak  00020000-00030000     4,096        0         2,048        0        0           0
      total                                      16,384    8,192        12,288        0        0           0
      """)
  })
}

// Puts up to two marks of text direction in place of each ~.
fn with_marks(text: Str, edit rng: random.Rng) -> Text {
  var marked = ""
  for c in text.chars {
    if c == '~' {
      for _ in 0..rng.below(3) {
        marked.add(["\u{200e}", "\u{200f}", "\u{61c}"][rng.below(3)])
      }
    } else {
      marked.push_char(c)
    }
  }

  marked
}

const markable = """
  process 7 ~ ~ga~me~\t~
   region 10000 20000 ~he~ap~ ~
    ram 10000 0 4K 2
   region 20000 30000 ~שלב~ ~1~
    ram 20000 8000 4K 3
  process 18 ~إع~لان~
   region 20000 30000 ~שלב~ ~1~
    ram 20000 8000 4K 1
  process 9 ~game~
   region 20000 30000 ~heap~
    ram 20000 20000 4K 1
  end
  """

test "marks in names change nothing that any command prints" with scenarios {
  with_tool(() => {
    command = each(
      "processes one",
      "regions one ~g~ame~ --region '~של~ב ~1~'",
      "close one ~إعل~ان~ ~7~ --region ~h~eap~ --region=~hea~p~",
      "free one 24K ~1~8~ ~gam~e~",
      "growth one other",
      "close one ~ga~m~",
      "close one game --region ~hea~",
      "regions one '~~'",
      "regions one --region '~~'",
      "processes nameless",
    )

    files = [
      ("one", "{markable}"),
      ("other", markable.replace("4K 1", "4K 2")),
      ("nameless", "process 1 a\nregion 0 1000 ~ ~\nend"),
    ]

    for (name, text) in files { write_file(name, text.replace("~", "")) }
    unmarked = run_command(command.replace("~", ""))
    var rng = random.new(1)
    for _ in 0..10 {
      for (name, text) in files { write_file(name, with_marks(text, edit rng)) }
      expect run_command(with_marks(command, edit rng)) == unmarked
    }
  })
}

test "the error for a name gives the first character that's refused" with scenarios {
  with_tool(() => {
    text = "process 7 game\nregion 10000 20000 le\u{200f}vel\u{202e}1\u{2028}.pak\nend\n"
    expect run_command("processes -", input: text) == refused(
      1,
      "-: line 2: expected a name in UTF-8, with no control characters, but it has U+202E",
    )
  })
}

test "a region's long name puts only its own row out of line" with scenarios {
  with_tool(() => {
    write_file(
      "phone",
      """
        process 410 game
         region 10000 20000 heap
          ram 10000 0 4K 2
         region 20000 30000 /data/app/com.studio.game-1/split_config.arm64_v8a.apk!/lib/arm64-v8a/libil2cpp.so
          ram 20000 8000 4K 3
         region 30000 40000 frame buffers
          ram 30000 20000 4K 1
        end
        """,
    )
    expect run_command("regions phone") == printed("""
      PROCESS   REGION         ADDRESSES          RESIDENT  PRIVATE  PROPORTIONAL  ALIASED  SWAPPED  SWAP SHARE
      410 game  heap           00010000-00020000     8,192    8,192         8,192        0        0           0
      410 game  /data/app/com.studio.game-1/split_config.arm64_v8a.apk!/lib/arm64-v8a/libil2cpp.so  00020000-00030000    12,288   12,288        12,288        0        0           0
      410 game  frame buffers  00030000-00040000     4,096    4,096         4,096        0        0           0
      total                                         24,576   24,576        24,576        0        0           0
      """)
  })
}

test "a process's cell widens its column up to 60 terminal columns, with its pid" with scenarios {
  with_tool(() => {
    write_file("phone", phone([
      process_of("1 é{"a".repeat(57)}", ["ram 1000 4K 3"]),
      process_of("2 {"b".repeat(59)}", ["ram 8000 4K 2"]),
      process_of("3 ads", ["ram 10000 4K 1"]),
    ]))
    closed = run_command("close phone 1 2 3").stdout
    expect run_command("free phone 24K 1 2 3") == printed("""
      {closed}
      PROCESS                                                       LESS IF IT STAYS
      1 éaaaaaaaaaaaaaaaaaaaaaaaaaaaaaaaaaaaaaaaaaaaaaaaaaaaaaaaaa            12,288
      2 bbbbbbbbbbbbbbbbbbbbbbbbbbbbbbbbbbbbbbbbbbbbbbbbbbbbbbbbbbb             8,192
      3 ads                                                                    4,096
      """)
  })
}

test "a capture can come from standard input, with CR LF or without a last newline" with scenarios {
  with_tool(() => {
    text = menu.utf8_lossy().trim().replace("\n", "\r\n")
    expect run_command("processes -", input: text) == run_command("processes menu")
  })
}

test "a mistake gets a message and an exit code, and no figures" with scenarios {
  with_tool(() => {
    expect run_command("processes -", input: "process 1 a\nram 0 0 4K\nend\n")
      == refused(1, "-: line 2: a mapping has to come after its region")
    expect run_command("processes -", input: "process 1 a\n") == refused(
      1,
      "-: line 2: the capture stops without an end line, so it may have been cut short",
    )
    expect run_command("processes gone") == refused(2, "gone: no such file or folder")
    expect run_command("regions menu web 9") == refused(2, "the capture has no process \"9\"")
    expect run_command("").exit_code == 2
  })
}

fn refused_as_changed() -> CommandResult { refused(2, "capture: it has changed since it was read") }

// Two processes that share their only page, with a comment of this size between them.
fn sharing(address: Str, gap: Size) -> Text {
  page = "region 0 1000 heap\nram 0 {address} 4K"
  "process 1 game\n{page}\n#{" ".repeat(gap)}\nprocess 2 ads\n{page}\nend\n"
}

test "a shared page isn't released because the capture was rewritten meanwhile" with scenarios {
  with_tool(() => {
    // A small file is read in order, and a large one in chunks.
    gap = each(5000, 300_000)
    write_file("capture", sharing("1000", gap))
    operation = each(1..=16)
    (result, rewrite) = sim.pause_at_file_operation(
      operation,
      1m,
      () => run_command("close capture game"),
      _ => write_file("capture", sharing("2000", gap)),
    )

    if operation == 16 { expect rewrite is none }  // So no operation was left out.
    expect result.stdout.starts_with("Closing 1 game would release 0 bytes")
      or result == refused_as_changed()
  })
}

type Meddling = overwrite | overwrite_same_size | cut_short | add_to

// Changes the file "capture", which holds `was`. `other` is a different capture.
fn meddle(meddling: Meddling, was: Str, other: Str) {
  match meddling {
    :overwrite => write_file("capture", other)
    :overwrite_same_size => write_file("capture", was.replace("1000 4K", "2000 4K"))
    :cut_short => write_file("capture", was[..was.size / 2])
    :add_to => write_file("capture", was + other)
  }
}

test "however a file changes during a run, any answer is for one version of it" with scenarios {
  with_tool(() => {
    command = each("regions capture", "growth capture menu", "growth menu capture")
    (meddling, comment) = (each(Meddling.all), "#{" ".repeat(each(0, 70_000))}\n")
    was = crowd(1).replace("process", "{comment}process")
    other = crowd(1, 1).replace("process", "{comment}process")
    write_file("capture", was)
    earlier = run_command(command)
    expect earlier.exit_code == 0

    var operation = 1
    loop {
      (result, meddled) = sim.pause_at_file_operation(
        operation,
        1m,
        () => run_command(command),
        _ => meddle(meddling, was, other),
      )

      expect [earlier, run_command(command), refused_as_changed()].has(result)
      if meddled is none { break }
      write_file("capture", was)
      operation += 1
    }
  })
}

test "a reader that goes away ends the tool with 141" with scenarios {
  with_tool(() => {
    process = start_command(each("processes menu", "free menu 1G ads"))
    process.close_output()
    expect process.wait_for_exit(1m) == 141
  })
}
