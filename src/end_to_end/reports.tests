// What processes, regions and close print.
import server/scenarios { run_command }
import ./tool { printed, refused, with_tool }

test "processes lists each process, and what's really in use" with scenarios {
  with_tool(() => {
    expect run_command("processes menu") == printed("""
      PROCESS      RESIDENT      PRIVATE  PROPORTIONAL    ALIASED     SWAPPED  SWAP SHARE
      410 game  436,207,616  335,282,176   368,967,680          0   8,388,608   8,388,608
      522 ads   205,783,040   20,971,520    96,600,064          0           0           0
      523 web   224,395,264   39,845,888   115,343,360  8,388,608   4,194,304   4,194,304
      total     866,385,920  396,099,584   580,911,104  8,388,608  12,582,912  12,582,912

      In use: 580,911,104 bytes (554.0 MiB) of RAM and 12,582,912 bytes (12.0 MiB) of swap.
      """)
  })
}

test "processes deals the odd bytes by pid, and counts an alias once" with scenarios {
  with_tool(() => {
    expect run_command("processes tangled") == printed("""
      PROCESS    RESIDENT    PRIVATE  PROPORTIONAL  ALIASED  SWAPPED  SWAP SHARE
      9 idle            0          0             0        0        0           0
      410 game  2,101,248  2,093,056     2,096,469        0    4,096       2,048
      522 410      12,288          0         5,461        0        0           0
      523 web      20,480     12,288        15,702   16,384    8,192       6,144
      total     2,134,016  2,105,344     2,117,632   16,384   12,288       8,192

      In use: 2,117,632 bytes (2.0 MiB) of RAM and 8,192 bytes (0.0 MiB) of swap.
      """)
  })
}

test "regions lists the chosen processes, or all of them" with scenarios {
  with_tool(() => {
    expect run_command("regions menu web") == printed("""
      PROCESS  REGION            ADDRESSES             RESIDENT     PRIVATE  PROPORTIONAL    ALIASED    SWAPPED  SWAP SHARE
      523 web  heap              20000000-40000000   48,234,496  31,457,280    39,845,888          0  4,194,304   4,194,304
      523 web  jit code          48000000-48800000    8,388,608   8,388,608     8,388,608          0          0           0
      523 web  jit writable      49000000-49800000            0           0             0  8,388,608          0           0
      523 web  libwebview.so     60000000-64000000   67,108,864           0    33,554,432          0          0           0
      523 web  system libraries  70000000-76000000  100,663,296           0    33,554,432          0          0           0
      total                                         224,395,264  39,845,888   115,343,360  8,388,608  4,194,304   4,194,304
      """)
    expect run_command("regions menu 523 web") == run_command("regions menu web")
    expect run_command("regions menu") == run_command("regions menu web 410 ads")
  })
}

test "close says what would be released, and why the rest wouldn't" with scenarios {
  with_tool(() => {
    expect run_command("close menu game") == printed("""
      Closing 410 game would release 333,447,168 bytes (318.0 MiB) of RAM and 8,388,608 bytes (8.0 MiB) of swap.

                                                           RAM       SWAP
      released                                     333,447,168  8,388,608
      still used by other processes                100,925,440          0
      held in large pages that others use part of    1,835,008          0
      total that the group maps                    436,207,616  8,388,608
      """)
    expect run_command("close menu web 522 ads").stdout
      .starts_with("Closing 522 ads, 523 web would release 144,703,488 bytes (138.0 MiB) of RAM")
    expect run_command("close menu game gam") == refused(2, "the capture has no process \"gam\"")
    expect run_command("close menu").exit_code == 2
  })
}

test "close takes a number as a pid, and not as another process's name" with scenarios {
  with_tool(() => {
    expect run_command("close tangled 410") == printed("""
      Closing 410 game would release 0 bytes (0.0 MiB) of RAM and 0 bytes (0.0 MiB) of swap.

                                                         RAM   SWAP
      released                                             0      0
      still used by other processes                    8,192  4,096
      held in large pages that others use part of  2,093,056      0
      total that the group maps                    2,101,248  4,096
      """)
  })
}
