// What growth prints.
import server/scenarios { CommandResult, run_command, write_file }
import ./tool { printed, refused, with_tool }

fn growth_of(before: Str, after: Str) -> CommandResult {
  write_file("before", "{before}\n")
  write_file("after", "{after}\n")
  run_command("growth before after")
}

test "growth explains the change by cause, and then by process and region" with scenarios {
  with_tool(() => {
    expect run_command("growth menu video-ad") == printed("""
      Before: 580,911,104 bytes (554.0 MiB) of RAM and 12,582,912 bytes (12.0 MiB) of swap.
      After:  685,768,704 bytes (654.0 MiB) of RAM and 29,360,128 bytes (28.0 MiB) of swap.

      CAUSE                                        RAM         SWAP
      process started                      +75,497,472            0
      mapped private pages                 +62,914,560            0
      shared pages became private copies    +4,194,304            0
      shared with fewer processes           +4,194,304            0
      swapped out                          -16,777,216  +16,777,216
      shared with more processes           -25,165,824            0
      total                               +104,857,600  +16,777,216

      PROCESS    REGION            CAUSE                                       RAM         SWAP
      640 video                    total                               +75,497,472            0
                 decoder buffers   process started                     +50,331,648            0
                 system libraries  process started                     +25,165,824            0
      522 ads                      total                               +58,720,256            0
                 heap              mapped private pages                +62,914,560            0
                 heap              shared pages became private copies   +4,194,304            0
                 system libraries  shared with more processes           -8,388,608            0
      523 web                      total                                -4,194,304            0
                 heap              shared with fewer processes          +4,194,304            0
                 system libraries  shared with more processes           -8,388,608            0
      410 game                     total                               -25,165,824  +16,777,216
                 system libraries  shared with more processes           -8,388,608            0
                 heap              swapped out                         -16,777,216  +16,777,216
      """)
    expect run_command("growth menu menu").stdout.ends_with("No region's share has changed.\n")
    expect run_command("growth - -") == refused(2, "only one capture can be standard input")
  })
}

test "growth gives each cause among scattered single pages" with scenarios {
  with_tool(() => {
    before = """
      process 1 game
       region 10000000 11000000 heap
        ram 10000000 500000 4K 1
        ram 10001000 507000 4K 1
        ram 10002000 50e000 4K 1
        ram 10003000 515000 4K 1
        ram 10004000 51c000 4K 1
        ram 10005000 503000 4K 1
        ram 10006000 50a000 4K 1
        ram 10007000 511000 4K 1
        ram 10008000 518000 4K 1
        ram 10009000 51f000 4K 1
        ram 1000a000 506000 4K 1
        ram 1000b000 50d000 4K 1
        ram 1000c000 514000 4K 1
        ram 1000d000 51b000 4K 1
        ram 1000e000 502000 4K 1
        ram 1000f000 509000 4K 1
        ram 10010000 510000 4K 1
        ram 10011000 517000 4K 1
        ram 10012000 51e000 4K 1
        ram 10013000 505000 4K 1
        swap 10014000 34000 4K 1
        swap 10015000 35000 4K 1
        swap 10016000 36000 4K 1
      process 2 ads
       region 10000000 11000000 heap
        ram 10000000 500000 4K 1
      process 3 web
       region 10000000 11000000 heap
        ram 10000000 500000 4K 1
      end
      """
    after = """
      process 1 game
       region 10000000 11000000 heap
        ram 10000000 600000 4K 1
        ram 10001000 601000 4K 1
        swap 10002000 82000 4K 1
        swap 10003000 83000 4K 1
        ram 10008000 518000 4K 1
        ram 10009000 51f000 4K 1
        ram 1000a000 506000 4K 1
        ram 1000b000 50d000 4K 1
        ram 1000c000 514000 4K 1
        ram 1000d000 51b000 4K 1
        ram 1000e000 502000 4K 1
        ram 1000f000 509000 4K 1
        ram 10010000 510000 4K 1
        ram 10011000 517000 4K 1
        ram 10012000 51e000 4K 1
        ram 10013000 505000 4K 1
        ram 10014000 714000 4K 1
        ram 10015000 715000 4K 1
        ram 10016000 716000 4K 1
        ram 10017000 717000 4K 1
        ram 10018000 718000 4K 1
        ram 10019000 719000 4K 1
        ram 1001a000 71a000 4K 1
        ram 1001b000 71b000 4K 1
      process 2 ads
       region 10000000 11000000 heap
        ram 10000000 500000 4K 1
        ram 10001000 900000 4K 1
      process 3 web
       region 10000000 11000000 heap
        ram 10000000 500000 4K 1
      end
      """
    expect growth_of(before, after) == printed("""
      Before: 81,920 bytes (0.1 MiB) of RAM and 12,288 bytes (0.0 MiB) of swap.
      After:  98,304 bytes (0.1 MiB) of RAM and 8,192 bytes (0.0 MiB) of swap.

      CAUSE                                   RAM     SWAP
      mapped private pages                +24,576        0
      swapped in                          +12,288  -12,288
      shared pages became private copies   +2,731        0
      shared with fewer processes          +1,365        0
      swapped out                          -8,192   +8,192
      unmapped                            -16,384        0
      total                               +16,384   -4,096

      PROCESS  REGION  CAUSE                                   RAM     SWAP
      1 game           total                               +10,923   -4,096
               heap    mapped private pages                +20,480        0
               heap    swapped in                          +12,288  -12,288
               heap    shared pages became private copies   +2,731        0
               heap    swapped out                          -8,192   +8,192
               heap    unmapped                            -16,384        0
      2 ads            total                                +4,779        0
               heap    mapped private pages                 +4,096        0
               heap    shared with fewer processes            +683        0
      3 web            total                                  +682        0
               heap    shared with fewer processes            +682        0
      """)
  })
}

test "growth shows a reused pid, an alias that takes over, and a long name" with scenarios {
  with_tool(() => {
    before = """
      process 1 game
       region 20000000 21000000 jit code
        ram 20000000 300000 4K 2
       region 30000000 31000000 jit writable
        ram 30000000 300000 4K 2
      process 2 ads
       region 10000000 11000000 heap
        ram 10000000 500000 4K 3
      end
      """
    after = """
      process 1 game
       region 30000000 31000000 jit writable
        ram 30000000 300000 4K 2
       region 70000000 71000000 /data/app/com.studio.game-1/split_config.arm64_v8a.apk!/lib/arm64-v8a/libil2cpp.so
        ram 70000000 800000 4K 1
      process 2 video
       region 10000000 11000000 heap
        ram 10000000 500000 4K 4
      end
      """
    expect growth_of(before, after) == printed("""
      Before: 20,480 bytes (0.0 MiB) of RAM and 0 bytes (0.0 MiB) of swap.
      After:  28,672 bytes (0.0 MiB) of RAM and 0 bytes (0.0 MiB) of swap.

      CAUSE                         RAM  SWAP
      process started           +16,384     0
      counted at another alias   +8,192     0
      mapped private pages       +4,096     0
      unmapped                   -8,192     0
      process exited            -12,288     0
      total                      +8,192     0

      PROCESS  REGION        CAUSE                         RAM  SWAP
      2 video                total                     +16,384     0
               heap          process started           +16,384     0
      1 game                 total                      +4,096     0
               jit writable  counted at another alias   +8,192     0
               /data/app/com.studio.game-1/split_config.arm64_v8a.apk!/lib/arm64-v8a/libil2cpp.so  mapped private pages       +4,096     0
               jit code      unmapped                   -8,192     0
      2 ads                  total                     -12,288     0
               heap          process exited            -12,288     0
      """)
  })
}

test "replacing private pages and adding aliases changes no share" with scenarios {
  with_tool(() => {
    before = """
      process 1 game
       region 10000000 11000000 heap
        ram 10000000 400000 2048K 1
      end
      """
    after = """
      process 1 game
       region 10000000 11000000 heap
        ram 10000000 400000 4K 100
        ram 10064000 1000000 4K 412
       region 30000000 31000000 mirror
        ram 30000000 400000 4K 8
      end
      """
    expect growth_of(before, after) == printed("""
      Before: 2,097,152 bytes (2.0 MiB) of RAM and 0 bytes (0.0 MiB) of swap.
      After:  2,097,152 bytes (2.0 MiB) of RAM and 0 bytes (0.0 MiB) of swap.

      No region's share has changed.
      """)
  })
}

test "growth reports the first capture's mistake, if both have one" with scenarios {
  with_tool(() => {
    before = "process 1 game\n region 10000000 11000000 heap\n  ram 10000000 400000 4K 2"
    expect growth_of(before, "rom") == refused(
      1,
      "before: line 4: the capture stops without an end line, so it may have been cut short",
    )
  })
}
