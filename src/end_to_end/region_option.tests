// Choosing regions by name, with --region.
import server/scenarios { run_command, write_file }
import ../helpers
import ./tool { menu, printed, refused, with_tool }

const named_regions = """
  process 410 game
   region 20000000 30000000 heap
    ram 20000000 40000000 2048K 4
    swap 21000000 0 4K 256
   region 50000000 50400000 frame buffers
    ram 50000000 60000000 2048K 2
   region 70000000 70400000 libc.so
    ram 70000000 10000000 4K 256
  process 522 ads
   region 20000000 30000000 heap
    ram 20000000 70000000 4K 512
    ram 22000000 72000000 4K 256
   region 30000000 31000000 heap 2
    ram 30000000 74000000 4K 128
   region 50000000 50400000 frame buffers
    ram 50000000 60000000 4K 128
   region 60000000 61000000 libwebview.so
    ram 60000000 30000000 4K 1024
   region 70000000 70400000 libc.so
    ram 70000000 10000000 4K 256
  process 523 web
   region 20000000 30000000 heap
    ram 20000000 80000000 4K 768
    ram 22000000 72000000 4K 256
    swap 24000000 1000000 4K 512
   region 60000000 61000000 libwebview.so
    ram 60000000 30000000 4K 1536
   region 68000000 69000000 heap
    ram 68000000 90000000 4K 1
    ram 68001000 9000e000 4K 1
    ram 68002000 90008000 4K 1
    ram 68003000 90002000 4K 1
    ram 68004000 90010000 4K 1
    ram 68005000 9000a000 4K 1
    ram 68006000 90004000 4K 1
    ram 68007000 90012000 4K 1
    ram 68008000 9000c000 4K 1
    ram 68009000 90006000 4K 1
   region 70000000 70400000 libc.so
    ram 70000000 10000000 4K 256
  end
  """

test "regions lists only the regions that have a chosen name" with scenarios {
  with_tool(() => {
    write_file("phone", named_regions)
    expect run_command("regions phone --region libwebview.so") == printed("""
      PROCESS  REGION         ADDRESSES            RESIDENT    PRIVATE  PROPORTIONAL  ALIASED  SWAPPED  SWAP SHARE
      522 ads  libwebview.so  60000000-61000000   4,194,304          0     2,097,152        0        0           0
      523 web  libwebview.so  60000000-61000000   6,291,456  2,097,152     4,194,304        0        0           0
      total                                      10,485,760  2,097,152     6,291,456        0        0           0
      """)
    expect run_command("regions --region libc.so phone web --region heap") == printed("""
      PROCESS  REGION   ADDRESSES           RESIDENT    PRIVATE  PROPORTIONAL  ALIASED    SWAPPED  SWAP SHARE
      523 web  heap     20000000-30000000  4,194,304  3,145,728     3,670,016        0  2,097,152   2,097,152
      523 web  heap     68000000-69000000     40,960     40,960        40,960        0          0           0
      523 web  libc.so  70000000-70400000  1,048,576          0       349,525        0          0           0
      total                                5,283,840  3,186,688     4,060,501        0  2,097,152   2,097,152
      """)
    expect run_command("regions phone game --region libwebview.so") == printed("""
      PROCESS  REGION  ADDRESSES  RESIDENT  PRIVATE  PROPORTIONAL  ALIASED  SWAPPED  SWAP SHARE
      total                              0        0             0        0        0           0
      """)
    expect run_command("regions phone --region heap --region heap")
      == run_command("regions phone --region heap")
  })
}

test "close counts only what the group maps in the chosen regions" with scenarios {
  with_tool(() => {
    write_file("phone", named_regions)
    expect run_command("close phone ads web --region heap") == printed("""
      Closing 522 ads, 523 web would release 6,332,416 bytes (6.0 MiB) of RAM and 2,097,152 bytes (2.0 MiB) of swap.

                                                         RAM       SWAP
      released                                     6,332,416  2,097,152
      still used by other processes                        0          0
      held in large pages that others use part of          0          0
      total that the group maps                    6,332,416  2,097,152

      Counting only: heap.
      """)
    expect run_command(
      "close phone --region libwebview.so --region heap 523 --region libwebview.so"
    )
      == printed("""
        Closing 523 web would release 5,283,840 bytes (5.0 MiB) of RAM and 2,097,152 bytes (2.0 MiB) of swap.

                                                            RAM       SWAP
        released                                      5,283,840  2,097,152
        still used by other processes                 5,242,880          0
        held in large pages that others use part of           0          0
        total that the group maps                    10,526,720  2,097,152

        Counting only: libwebview.so, heap.
        """)
    expect run_command("close phone game --region 'frame buffers'") == printed("""
      Closing 410 game would release 2,097,152 bytes (2.0 MiB) of RAM and 0 bytes (0.0 MiB) of swap.

                                                         RAM  SWAP
      released                                     2,097,152     0
      still used by other processes                  524,288     0
      held in large pages that others use part of  1,572,864     0
      total that the group maps                    4,194,304     0

      Counting only: frame buffers.
      """)
    expect run_command("close phone game --region 'heap 2'") == printed("""
      Closing 410 game would release 0 bytes (0.0 MiB) of RAM and 0 bytes (0.0 MiB) of swap.

                                                   RAM  SWAP
      released                                       0     0
      still used by other processes                  0     0
      held in large pages that others use part of    0     0
      total that the group maps                      0     0

      Counting only: heap 2.
      """)
  })
}

test "close counts a page that a chosen region has only as an alias" with scenarios {
  with_tool(() => {
    expect run_command("close tangled web --region 'jit writable'") == printed("""
      Closing 523 web would release 12,288 bytes (0.0 MiB) of RAM and 0 bytes (0.0 MiB) of swap.

                                                      RAM  SWAP
      released                                     12,288     0
      still used by other processes                 4,096     0
      held in large pages that others use part of       0     0
      total that the group maps                    16,384     0

      Counting only: jit writable.
      """)
  })
}

test "choosing every name gives the same figures as leaving the option out" with scenarios {
  with_tool(() => {
    names = Set.of(helpers.parse(menu).regions.map(region => region.name)).keys()
    options = names.map(name => "--region '{name}'").join(" ")
    group = each("game", "ads", "web", "ads web", "game ads web")
    expect run_command("regions menu {group} {options}") == run_command("regions menu {group}")
    whole = run_command("close menu {group}").stdout
    expect run_command("close menu {group} {options}")
      == printed("{whole}\nCounting only: {names.join(", ")}.")
  })
}

test "a region's name has to be whole, with the same capitals" with scenarios {
  with_tool(() => {
    write_file("phone", named_regions)
    command = each("regions phone", "close phone web")
    for name in ["libwebview", "Heap", "lib*", "web", "-x"] {
      expect run_command("{command} --region heap --region {name}")
        == refused(2, "the capture has no region \"{name}\"")
    }
  })
}

test "an unknown process is reported before an unknown region" with scenarios {
  with_tool(() => {
    expect run_command("close tangled --region stack video")
      == refused(2, "the capture has no process \"video\"")
  })
}

test "the other commands don't take --region" with scenarios {
  with_tool(() => {
    command = each("processes menu", "free menu 1M ads", "growth menu video-ad")
    result = run_command("{command} --region heap")
    expect result.exit_code == 2 and result.stdout == "" and result.stderr.contains("--region")
  })
}
