// Which group free chooses, and what it prints.
import server/scenarios { CommandResult, run_command, write_file }
import ./tool { phone, printed, process_of, refused, with_tool }

const doubt = "\n\nWith more than 20 candidates, a smaller group may exist."

fn fell_short(text: Str) -> CommandResult { CommandResult { ..printed(text), exit_code: 4 } }

// What free prints for these helpers of the file "phone", if they all have the same stake.
fn offer_of(pids: [Int], stake: Str) -> Text {
  closed = run_command("close phone {pids.map(pid => "{pid}").join(" ")}").stdout
  rows = pids.map(pid => "{pid} helper  {stake.pad_start(16)}")
  "{closed}\nPROCESS   LESS IF IT STAYS\n{rows.join("\n")}"
}

test "free finds a pair that releases more together than apart" with scenarios {
  with_tool(() => {
    write_file("phone", phone([
      process_of("410 game", ["ram 0 4K 4096", "ram 1000000 4K 2048"]),
      process_of("522 ads", ["ram 1000000 4K 2048", "ram 1e00000 4K 256", "ram 2800000 4K 2560"]),
      process_of("523 web", ["ram 1000000 4K 2048", "ram 2000000 4K 512", "ram 2800000 4K 2560"]),
      process_of("640 video", ["ram 1000000 4K 2048", "ram 3c00000 4K 1536"]),
    ]))
    expect run_command("free phone 13M ads web video") == printed("""
      Closing 522 ads, 523 web would release 13,631,488 bytes (13.0 MiB) of RAM and 0 bytes (0.0 MiB) of swap.

                                                          RAM  SWAP
      released                                     13,631,488     0
      still used by other processes                 8,388,608     0
      held in large pages that others use part of           0     0
      total that the group maps                    22,020,096     0

      PROCESS  LESS IF IT STAYS
      523 web        12,582,912
      522 ads        11,534,336
      """)
    expect run_command("free menu 100M ads web").stdout
      .starts_with(run_command("close menu ads web").stdout + "\nPROCESS")
  })
}

test "free breaks a tie by the most RAM, and then by the lower pids" with scenarios {
  with_tool(() => {
    text = phone([
      process_of("100 web", ["ram 0 4K 768"]),
      process_of("9 web", ["ram 400000 4K 512"]),
      process_of("30 web", ["ram 800000 4K 768"]),
      process_of("200 web", ["ram c00000 4K 1024"]),
    ])
    expect run_command("free - 5120K web 30", input: text) == printed("""
      Closing 30 web, 200 web would release 7,340,032 bytes (7.0 MiB) of RAM and 0 bytes (0.0 MiB) of swap.

                                                         RAM  SWAP
      released                                     7,340,032     0
      still used by other processes                        0     0
      held in large pages that others use part of          0     0
      total that the group maps                    7,340,032     0

      PROCESS  LESS IF IT STAYS
      200 web         4,194,304
      30 web          3,145,728
      """)
  })
}

test "free doesn't count swap, aliases or what's held in large pages" with scenarios {
  with_tool(() => {
    write_file("phone", phone([
      process_of("1 game", ["ram 0 4K 1"]),
      process_of("2 ads", ["ram 0 2048K 2", "swap 0 4K 2048"]),
      process_of("3 web", ["ram 800000 4K 512", "ram 800000 4K 512"]),
      process_of("4 video", ["ram 1000000 4K 768"]),
    ]))
    expect run_command("free phone 2097153 ads web video") == printed("""
      Closing 4 video would release 3,145,728 bytes (3.0 MiB) of RAM and 0 bytes (0.0 MiB) of swap.

                                                         RAM  SWAP
      released                                     3,145,728     0
      still used by other processes                        0     0
      held in large pages that others use part of          0     0
      total that the group maps                    3,145,728     0

      PROCESS  LESS IF IT STAYS
      4 video         3,145,728
      """)
  })
}

test "free says what else would help, if the candidates aren't enough" with scenarios {
  with_tool(() => {
    write_file("phone", phone([
      process_of("1 game", ["ram 0 4K 1", "ram 6400000 4K 256", "ram 1400000 4K 1024"]),
      process_of("2 ads", [
        "ram 0 2048K 2",
        "ram 800000 4K 1280",
        "ram 1400000 4K 1024",
        "swap 0 4K 2048",
      ]),
      process_of("3 web", ["ram 800000 4K 1280", "ram 1400000 4K 1024"]),
      process_of("4 launcher", ["ram 1400000 4K 1024"]),
    ]))
    expect run_command("free phone 1G ads") == fell_short("""
      Closing 2 ads would release 2,097,152 bytes (2.0 MiB) of RAM and 8,388,608 bytes (8.0 MiB) of swap.

                                                          RAM       SWAP
      released                                      2,097,152  8,388,608
      still used by other processes                 9,441,280          0
      held in large pages that others use part of   2,093,056          0
      total that the group maps                    13,631,488  8,388,608

      PROCESS  MORE IF IT CLOSES
      3 web            5,242,880
      1 game           3,145,728

      Not enough: 1,071,644,672 bytes (1022.0 MiB) short.
      """)

    // There's no table if it would have no rows.
    everything = run_command("close menu game ads web").stdout
    expect run_command("free menu 555M game ads web")
      == fell_short("{everything}\nNot enough: 1,048,576 bytes (1.0 MiB) short.")
  })
}

test "free finds the one that's enough, among 20 candidates or 21" with scenarios {
  with_tool(() => {
    var processes: List<Text> = [
      process_of("1 helper", ["ram 0 4K 1024"]),
      process_of("2 helper", ["ram 800000 4K 1536"]),
      process_of("3 helper", ["ram 800000 4K 1536"]),
    ]

    for pid in 4..=20 {
      processes.push(process_of("{pid} helper", ["ram 20{pid.hex(2)}000 4K 1"]))
    }

    processes.push(process_of("21 video", ["ram 2800000 4K 1"]))
    write_file("phone", phone(processes))
    expect run_command("free phone 4M helper") == printed("""
      Closing 1 helper would release 4,194,304 bytes (4.0 MiB) of RAM and 0 bytes (0.0 MiB) of swap.

                                                         RAM  SWAP
      released                                     4,194,304     0
      still used by other processes                        0     0
      held in large pages that others use part of          0     0
      total that the group maps                    4,194,304     0

      PROCESS   LESS IF IT STAYS
      1 helper         4,194,304
      """)
    expect run_command("free phone 4M helper video") == run_command("free phone 4M helper")

    // A candidate that's named twice counts once, and a shortfall has no note about smaller groups.
    expect run_command("free phone 4M helper 20") == run_command("free phone 4M helper")
    everything = run_command("close phone helper video").stdout
    expect run_command("free phone 10559489 helper video")
      == fell_short("{everything}\nNot enough: 1 bytes (0.0 MiB) short.")
  })
}

test "free spares the highest pid on a tie" with scenarios {
  with_tool(() => {
    var processes = List<Text>()
    for pid in 1..=21 {
      processes.push(process_of("{pid} helper", ["ram {pid.hex(1)}000 4K 1"]))
    }

    write_file("phone", phone(processes))
    expect run_command("free phone 8K helper") == printed("""
      Closing 1 helper, 2 helper would release 8,192 bytes (0.0 MiB) of RAM and 0 bytes (0.0 MiB) of swap.

                                                     RAM  SWAP
      released                                     8,192     0
      still used by other processes                    0     0
      held in large pages that others use part of      0     0
      total that the group maps                    8,192     0

      PROCESS   LESS IF IT STAYS
      1 helper             4,096
      2 helper             4,096
      """)
    expect run_command("free phone 16K helper") == printed(offer_of([1, 2, 3, 4], "4,096") + doubt)
  })
}

test "free closes one of 21 candidates, and not the twenty that share a bit more" with scenarios {
  with_tool(() => {
    sharers = List.filled_by(20, index => process_of("{index + 1} web", ["ram 100000 4K 101"]))
    write_file("phone", phone(sharers + [process_of("21 ads", ["ram 200000 4K 100"])]))
    expect run_command("free phone 400K web ads") == printed("""
      Closing 21 ads would release 409,600 bytes (0.4 MiB) of RAM and 0 bytes (0.0 MiB) of swap.

                                                       RAM  SWAP
      released                                     409,600     0
      still used by other processes                      0     0
      held in large pages that others use part of        0     0
      total that the group maps                    409,600     0

      PROCESS  LESS IF IT STAYS
      21 ads            409,600
      """)
  })
}

test "free tries groups of three among 100 candidates, but not among 101" with scenarios {
  with_tool(() => {
    var processes = List<Text>()
    for pid in 1..=100 {
      processes.push(match pid {
        1..=5 => process_of("{pid} helper", ["ram 100000 4K 20"])
        6..=8 => process_of("{pid} helper", ["ram 2{pid}0000 4K 4"])
        9 => process_of("9 helper", ["ram 290000 4K 4", "ram 300000 4K 1"])
        else => "process {pid} helper\n"
      })
    }

    write_file("phone", phone(processes + [process_of("101 video", ["ram 300000 4K 1"])]))
    expect run_command("free phone 48K helper") == printed(offer_of([6, 7, 8], "16,384"))
    expect run_command("free phone 48K helper video")
      == printed(offer_of([1, 2, 3, 4, 5], "81,920") + doubt)
    expect run_command("free phone 16K helper video") == printed(offer_of([6], "16,384"))
  })
}

test "free doesn't try groups of four among 21 candidates, and says so" with scenarios {
  with_tool(() => {
    var processes = List<Text>()
    for pid in 1..=21 {
      mapping = if pid <= 5 { "ram 100000 4K 100" } else { "ram {(0x40 + pid).hex(2)}0000 4K 4" }
      processes.push(process_of("{pid} helper", [mapping]))
    }

    write_file("phone", phone(processes))
    expect run_command("free phone 64K helper")
      == printed(offer_of([1, 2, 3, 4, 5], "409,600") + doubt)
  })
}

test "free quotes a bad amount, and has close's other errors" with scenarios {
  with_tool(() => {
    for amount in ["1.5G", "0", "-5M", "-M", "web"] {
      expect run_command("free menu {amount} ads")
        == refused(2, "\"{amount}\" isn't an amount from 1 to 2^62 bytes, such as 4096 or 100M")
    }

    expect run_command("free gone 0 ads") == run_command("free menu 0 ads")
    expect run_command("free menu 1M ads gam") == run_command("close menu ads gam")
    expect run_command("free gone 1M ads") == run_command("close gone ads")
    expect run_command("free - 1M a", input: "process 1 a\n")
      == run_command("close - a", input: "process 1 a\n")
    expect run_command("free menu 1M").exit_code == 2
  })
}
