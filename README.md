# whoowns

A game and its helper processes can report more memory than the phone has, because each one counts
the pages that they share. `whoowns` walks their simulated page tables, divides shared pages fairly,
shows what closing any group of them would release, and explains the growth between two captures.

    stet build -o tmp/whoowns

    tmp/whoowns processes examples/menu.capture
    tmp/whoowns regions examples/menu.capture web
    tmp/whoowns close examples/menu.capture ads 523
    tmp/whoowns growth examples/menu.capture examples/video-ad.capture

A capture is a file, or `-` for standard input. A process is a pid, or a name, which stands for every
process that has it. The exit code is 1 for a bad capture, 2 for a bad argument or a file that can't
be read, and 3 if output was lost.

## What the figures mean

The first command prints this. All figures are in bytes.

    PROCESS      RESIDENT      PRIVATE  PROPORTIONAL    ALIASED     SWAPPED  SWAP SHARE
    410 game  436,207,616  335,282,176   368,967,680          0   8,388,608   8,388,608
    522 ads   205,783,040   20,971,520    96,600,064          0           0           0
    523 web   224,395,264   39,845,888   115,343,360  8,388,608   4,194,304   4,194,304
    total     866,385,920  396,099,584   580,911,104  8,388,608  12,582,912  12,582,912

    In use: 580,911,104 bytes (554.0 MiB) of RAM and 12,582,912 bytes (12.0 MiB) of swap.

| Column | What it counts |
|-|-|
| Resident | The RAM that the process maps, with shared pages in full. This is the one that adds up to too much. |
| Private | The RAM that no other process maps. |
| Proportional | Private RAM, and an equal part of each shared page. |
| Aliased | Further mappings of RAM that the process has at a lower address. No other column counts them. |
| Swapped, swap share | The same as resident and proportional, for swap. |

Shared bytes are dealt like cards: with n users ranked by pid, the byte at physical address x goes to
user x mod n. Swap is dealt in the same way, by offset.

`regions` gives the same columns for each region, of all processes or of those that you name.

`close` divides what the group maps into what would be released, what other processes still use, and
what's held because it's the rest of a large page that another process uses part of.

`growth` compares each process's pages at each virtual address. It puts every change in a
proportional share down to a region and a cause, such as new private pages, swapping, a copy on
write, or another process letting go of a shared page.

## Captures

    # A comment takes a whole line. Blank lines and indentation are ignored.
    process 410 game
      region 20000000 40000000 heap
        ram  20000000 40000000 2M 100
        ram  30000000 50000000 4K
        swap 34000000        0 4K 2048
    end

| Line | Meaning |
|-|-|
| `process PID NAME` | Starts a process. Processes can come in any order. |
| `region START END NAME` | Starts a range of its virtual addresses, not including END. |
| `ram VIRTUAL PHYSICAL SIZE [COUNT]` | Maps a page of the region, or COUNT consecutive pages. |
| `swap VIRTUAL OFFSET SIZE [COUNT]` | The same, for pages that are swapped out. |
| `end` | Ends the capture, so that one that's cut short can be refused. |

Addresses are hexadecimal, with or without `0x`, and a name is the rest of its line. A page size is a
power of two from 4K up, such as `16K`, `2M` or `1G`, and both of a mapping's addresses are multiples
of it. A process's regions and mappings go up in address, and don't overlap.

## Speed

A mapping takes 24 bytes in one flat array. Physical memory is cut into spans wherever a mapping
starts or ends, so a large page is counted in one step, and memory use doesn't depend on how high
the addresses are. After two passes over the mappings to number the spans, one counts each span's
users and one charges them. A pass takes a step for each span of each mapping, so a large page that
one process maps in small parts costs that many steps for each of its other mappings too.

| Scattered 4K mappings, one on each line | `processes` | `close` | `growth` |
|-|-|-|-|
| 4 million (103 MB of text) | 0.5 s, 215 MB | 0.3 s, 170 MB | 1.1 s, 430 MB |
| 30 million | 3.9 s, 1.6 GB | 2.9 s, 1.3 GB | |

## What's proved, and what isn't

**Proved,** for every input:
- Given a stretch of memory and its number of users, their shares add up exactly to its size, and each
  is less than a byte from an equal part. Cutting the stretch in two changes nobody's share. Counting
  and ranking the users is only tested.
- Given a stretch that no surviving process maps, and a page size, a byte of the group's is called
  releasable exactly when its whole page is inside that stretch. Finding those stretches and page
  sizes is only tested.

**Checked on every run,** which stops rather than print a wrong total:
- The proportional shares add up to the bytes in use, in RAM and in swap.
- The causes of growth add up to the change in the bytes in use.

**Only tested:**
- Usage, releases and growth match a slow model that looks at one 4K page at a time, on generated
  machines with aliases, large pages and swap. That's what checks that a page mapped twice counts
  once, that swap isn't counted as RAM, and that nothing a survivor uses is called releasable.
- A capture that breaks the format or is cut short is refused. There's no checksum, so damage that
  leaves a valid capture isn't noticed.
- Each command's output, on the examples and on four million mappings.
