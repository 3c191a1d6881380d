# whoowns

A game and its helper processes can report more memory than the phone has, because each one counts
the pages that they share. `whoowns` walks their simulated page tables, divides shared pages fairly,
shows what closing any group of them would release, and explains the growth between two captures.

    stet build -o tmp/whoowns

    tmp/whoowns processes examples/menu.capture
    tmp/whoowns regions examples/menu.capture web
    tmp/whoowns close examples/menu.capture ads 523
    tmp/whoowns growth examples/menu.capture examples/video-ad.capture

A capture is a file, or `-` for standard input. A process is a pid, or a name, which stands for every
process that has it. The exit code is 1 for a bad capture, 2 for a bad argument or a file that can't
be read, and 3 if output was lost.

## What the figures mean

The first command prints this. All figures are in bytes.

    PROCESS      RESIDENT      PRIVATE  PROPORTIONAL    ALIASED     SWAPPED  SWAP SHARE
    410 game  436,207,616  335,282,176   368,967,680          0   8,388,608   8,388,608
    522 ads   205,783,040   20,971,520    96,600,064          0           0           0
    523 web   224,395,264   39,845,888   115,343,360  8,388,608   4,194,304   4,194,304
    total     866,385,920  396,099,584   580,911,104  8,388,608  12,582,912  12,582,912

    In use: 580,911,104 bytes (554.0 MiB) of RAM and 12,582,912 bytes (12.0 MiB) of swap.

| Column | What it counts |
|-|-|
| Resident | The RAM that the process maps, with shared pages in full. This is the one that adds up to too much. |
| Private | The RAM that no other process maps. |
| Proportional | Private RAM, and an equal part of each shared page. |
| Aliased | Further mappings of RAM that the process has at a lower address. No other column counts them. |
| Swapped, swap share | The same as resident and proportional, for swap. |

Shared bytes are dealt like cards: with n users ranked by pid, the byte at physical address x goes to
user x mod n. Swap is dealt in the same way, by offset.

`regions` gives the same columns for each region, of all processes or of those that you name.

`close` divides what the group maps into what would be released, what other processes still use, and
what's held because it's the rest of a large page that another process uses part of.

`growth` compares each process's pages at each virtual address. It puts every change in a
proportional share down to a region and a cause, such as new private pages, swapping, a copy on
write, or another process letting go of a shared page.

## Captures

    # A comment takes a whole line. Blank lines and indentation are ignored.
    process 410 game
      region 20000000 40000000 heap
        ram  20000000 40000000 2M 100
        ram  30000000 50000000 4K
        swap 34000000        0 4K 2048
    end

| Line | Meaning |
|-|-|
| `process PID NAME` | Starts a process. Processes can come in any order. |
| `region START END NAME` | Starts a range of its virtual addresses, not including END. |
| `ram VIRTUAL PHYSICAL SIZE [COUNT]` | Maps a page of the region, or COUNT consecutive pages. |
| `swap VIRTUAL OFFSET SIZE [COUNT]` | The same, for pages that are swapped out. |
| `end` | Ends the capture, so that one that's cut short can be refused. |

Addresses are hexadecimal, with or without `0x`, and a name is the rest of its line. A page size is a
power of two from 4K up, such as `16K`, `2M` or `1G`, and both of a mapping's addresses are multiples
of it. A process's regions and mappings go up in address, and don't overlap.

## Speed

bench/phone.stet prints two captures of a busy phone, each with over 16 million scattered mappings
in about 465 MB of text. These times are for four cores, with the files in the system's cache.

    stet build bench/phone.stet -o tmp/phone
    tmp/phone before > tmp/before; tmp/phone after > tmp/after

| Command | With AVX-512 | With AVX2 | Memory |
|-|-|-|-|
| `processes tmp/before` | 40 ms | 55 ms | 55 MB |
| `regions tmp/before` | 47 ms | 64 ms | 75 MB |
| `close tmp/before helper1` | 33 ms | 46 ms | 52 MB |
| `growth tmp/before tmp/after` | 108 ms | 140 ms | 128 MB |

All cores read the text, a chunk at a time. A mapping then goes one of two ways, which give the same
figures.

**Single 4K pages** take the fast way, if eight or more lines in a row are written alike and their
physical addresses or swap offsets are below 1 TB.
- They're decoded eight at a time, by the layout of the first line (`layout`, `decoder`).
- They're sorted into zones of 256 MB, at two to four bytes each (`zones`).
- A core counts a zone's users in one pass, in a table that fits its cache, and charges them in a
  second (`page_usage`, `page_growth`). `close` needs only one (`page_release`).
- `growth` reads both files in turns and pairs their pages by virtual address, so a page that hasn't
  changed is kept and counted once (`intervals`, `pairing`).

**Every other mapping** takes 24 bytes in one flat array, and so does a single page that's on the
same memory as one of those. Physical memory is cut into spans wherever a mapping starts or ends, so a
large page is counted in one step, and memory use doesn't depend on how high the addresses are
(`spans`, `walk`). A pass takes a step for each span of each mapping, so a large page that one process
maps in small parts costs that many steps for each of its other mappings too.

Four million 16K pages take 0.9 s and 250 MB that way. The worst case for memory is `growth` on
captures that mix the two kinds finely, where four million mappings each can take 870 MB.

## What's proved, and what isn't

**Proved,** for every input:
- Given a stretch of memory and its number of users, their shares add up exactly to its size, and each
  is less than a byte from an equal part. Cutting the stretch in two changes nobody's share. Counting
  and ranking the users is only tested. So is the faster arithmetic that divides most single 4K pages,
  which is compared with the proved formula (`shares.page_share`).
- Given a stretch that no surviving process maps, and a page size, a byte of the group's is called
  releasable exactly when its whole page is inside that stretch. Finding those stretches and page
  sizes is only tested, and so is the release of single pages that take the fast way.

**Checked on every run,** which stops rather than print a wrong total:
- The proportional shares add up to the bytes in use, in RAM and in swap.
- The causes of growth add up to the change in the bytes in use.

**Only tested:**
- Usage, releases and growth match a slow model that looks at one 4K page at a time, on generated
  machines with aliases, large pages and swap. That's what checks that a page mapped twice counts
  once, that swap isn't counted as RAM, and that nothing a survivor uses is called releasable.
- The fast way gives the same figures and the same errors as reading a line at a time and walking every
  mapping, wherever the text is cut into chunks.
- A capture that breaks the format or is cut short is refused. There's no checksum, so damage that
  leaves a valid capture isn't noticed.
- Each command's output, on the examples and on four million mappings.
