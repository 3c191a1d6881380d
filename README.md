# whoowns

A game and its helper processes can report more memory than the phone has, because each one counts
the pages that they share. `whoowns` walks their simulated page tables, divides shared pages fairly,
shows what closing any group of them would release, finds which to close to free an amount, and
explains the growth between two captures.

    stet build -o tmp/whoowns

    tmp/whoowns processes examples/menu.capture
    tmp/whoowns regions examples/menu.capture web
    tmp/whoowns close examples/menu.capture ads 523
    tmp/whoowns regions examples/menu.capture --region libwebview.so
    tmp/whoowns free examples/menu.capture 100M ads web
    tmp/whoowns growth examples/menu.capture examples/video-ad.capture

A capture is a file, or `-` for standard input. A process is a pid, or a name, which stands for every
process that has it. The exit code is 1 for a bad capture, 2 for a bad argument or a file that can't
be read, 3 if output was lost, and otherwise 4 if the candidates of `free` aren't enough.

## What the figures mean

The first command prints this. All figures are in bytes.

    PROCESS      RESIDENT      PRIVATE  PROPORTIONAL    ALIASED     SWAPPED  SWAP SHARE
    410 game  436,207,616  335,282,176   368,967,680          0   8,388,608   8,388,608
    522 ads   205,783,040   20,971,520    96,600,064          0           0           0
    523 web   224,395,264   39,845,888   115,343,360  8,388,608   4,194,304   4,194,304
    total     866,385,920  396,099,584   580,911,104  8,388,608  12,582,912  12,582,912

    In use: 580,911,104 bytes (554.0 MiB) of RAM and 12,582,912 bytes (12.0 MiB) of swap.

| Column | What it counts |
|-|-|
| Resident | The RAM that the process maps, with shared pages in full. This is the one that adds up to too much. |
| Private | The RAM that no other process maps. |
| Proportional | Private RAM, and an equal part of each shared page. |
| Aliased | Further mappings of RAM that the process has at a lower address. No other column counts them. |
| Swapped, swap share | The same as resident and proportional, for swap. |

In every table, a cell that's wider than 60 terminal columns doesn't widen its column. It's printed
whole, so only its own row is out of line. A process's cell includes its pid.

Shared bytes are dealt like cards: with n users ranked by pid, the byte at physical address x goes to
user x mod n. Swap is dealt in the same way, by offset.

`regions` gives the same columns for each region, of all processes or of those that you name.

`close` divides what the group maps into what would be released, what other processes still use, and
what's held because it's the rest of a large page that another process uses part of.

`growth` compares each process's pages at each virtual address. It puts every change in a
proportional share down to a region and a cause, such as new private pages, swapping, a copy on
write, or another process letting go of a shared page.

## Choosing regions by name

`regions` and `close` take `--region NAME`, anywhere after the command's name. Repeat it to choose
several names. NAME chooses every region whose whole name is exactly that, with the same capitals, and
there are no patterns. A name that no region in the capture has is a bad argument.

`regions` then lists and totals only the chosen regions, of the processes that you name if there are
any. Each row is the same as without the option.

`close` counts only the memory that the group maps in the chosen regions. This is from
`close examples/menu.capture ads web --region heap`:

    Closing 522 ads, 523 web would release 69,206,016 bytes (66.0 MiB) of RAM and 4,194,304 bytes (4.0 MiB) of swap.

                                                        RAM       SWAP
    released                                     69,206,016  4,194,304
    still used by other processes                         0          0
    held in large pages that others use part of           0          0
    total that the group maps                    69,206,016  4,194,304

    Counting only: heap.

The whole group still closes, and other processes keep what they map under any name, so each byte is
in the same row as without the option. A page counts once if the group maps it in any chosen region,
even as an alias. So the figures for separate names can overlap: web's `jit code` and `jit writable`
give 8 MiB each, and 8 MiB together.

## Freeing an amount

`free CAPTURE AMOUNT PROCESS...` chooses which of the named processes, the *candidates*, to close. All
others stay open. AMOUNT is decimal digits, optionally followed by `K`, `M` or `G` (powers of 1,024),
from 1 byte to 2^62 bytes. A group is enough if `close` would release that much RAM for it, so swap
and what's held in large pages don't count.

In the example above, ads alone releases 20 MiB and web 38, so 100 MiB takes both:

    Closing 522 ads, 523 web would release 144,703,488 bytes (138.0 MiB) of RAM and 4,194,304 bytes (4.0 MiB) of swap.

                                                         RAM       SWAP
    released                                     144,703,488  4,194,304
    still used by other processes                100,925,440          0
    held in large pages that others use part of            0          0
    total that the group maps                    245,628,928  4,194,304

    PROCESS  LESS IF IT STAYS
    523 web       123,731,968
    522 ads       104,857,600

That's what `close` prints for the group, and then how much less RAM is released if just one member
stays open.

- **With up to 20 candidates,** it chooses the fewest that are enough. A tie goes to the group that
  releases most RAM, and then to the one with the lower pid at the first difference.
- **With 21 to 100,** it first tries every group of up to three, and **with more than 100,** every single
  candidate. If any of those is enough, it chooses among them in the same way.
- **If none of those is enough,** it starts from all the candidates, and spares the one whose staying
  open leaves most RAM released, or the highest pid on a tie. It repeats that with fresh figures while
  the rest are enough. A smaller group may exist, and the answer says so.
- **If all the candidates aren't enough,** it prints what `close` does for them all, how much more each
  other process would release by closing too (leaving out zeros), and the shortfall. It exits with 4.

## Captures

    # A comment takes a whole line. Blank lines and indentation are ignored.
    process 410 game
      region 20000000 40000000 heap
        ram  20000000 40000000 2M 100
        ram  30000000 50000000 4K
        swap 34000000        0 4K 2048
    end

| Line | Meaning |
|-|-|
| `process PID NAME` | Starts a process. Processes can come in any order. |
| `region START END NAME` | Starts a range of its virtual addresses, not including END. |
| `ram VIRTUAL PHYSICAL SIZE [COUNT]` | Maps a page of the region, or COUNT consecutive pages. |
| `swap VIRTUAL OFFSET SIZE [COUNT]` | The same, for pages that are swapped out. |
| `end` | Ends the capture, so that one that's cut short can be refused. |

Addresses are hexadecimal, with or without `0x`, and a name is the rest of its line. A page size is a
power of two from 4K up, such as `16K`, `2M` or `1G`, and both of a mapping's addresses are multiples
of it. A process's regions and mappings go up in address, and don't overlap.

Names are UTF-8. In a capture and on the command line, they're read as if the invisible marks U+200E,
U+200F and U+061C weren't there. So those are never printed, names that differ only in them are the
same, and a name that has nothing else is missing. Any other character that changes the direction of
text refuses the capture, as does a control character or a line or paragraph separator. The error gives
the first one, as in `U+202E`.

## Speed

bench/phone.stet prints two captures of a busy phone, each with over 16 million scattered mappings
in about 465 MB of text. These times are for four cores, with the files in the system's cache.
They were taken before the counting was proved and the reading checked, which added 2 to 6%.

    stet build bench/phone.stet -o tmp/phone
    tmp/phone before > tmp/before; tmp/phone after > tmp/after

| Command | With AVX-512 | With AVX2 | Memory |
|-|-|-|-|
| `processes tmp/before` | 40 ms | 55 ms | 55 MB |
| `regions tmp/before` | 47 ms | 64 ms | 75 MB |
| `close tmp/before helper1` | 33 ms | 46 ms | 52 MB |
| `growth tmp/before tmp/after` | 108 ms | 140 ms | 128 MB |

With `--region`, `regions` takes the same time, and `close` up to about 40% longer.

All cores read the text, a chunk at a time. A mapping then goes one of two ways, which give the same
figures.

**Single 4K pages** take the fast way, if eight or more lines in a row are written alike and their
physical addresses or swap offsets are below 1 TB.
- They're decoded eight at a time, by the layout of the first line (`layout`, `decoder`).
- They're sorted into zones of 256 MB, at two to four bytes each (`zones`).
- A core counts a zone's users in one pass, in a table that fits its cache, and charges them in a
  second (`page_usage`, `page_growth`). `close` needs only one (`page_release`).
- `growth` reads both files in turns and pairs their pages by virtual address, so a page that hasn't
  changed is kept and counted once (`intervals`, `pairing`).

**Every other mapping** takes 24 bytes in one flat array, and so does a single page that's on the
same memory as one of those. Physical memory is cut into spans wherever a mapping starts or ends, so a
large page is counted in one step, and memory use doesn't depend on how high the addresses are
(`spans`, `walk`). A pass takes a step for each span of each mapping, so a large page that one process
maps in small parts costs that many steps for each of its other mappings too.

Four million 16K pages take 0.9 s and 250 MB that way. `growth` takes the most memory. On captures
that mix the two kinds finely, four million mappings each have taken 1.1 GB. Regions cost more than
mappings do, and two million of them take 1.3 GB.

**`free`** divides RAM into *lots*, each of which is released only if all of its holders close
(`holdings`), and chooses from those (`choice`). These times are from a machine on which
`close tmp/before helper1` takes 80 ms.

| Candidates | Time | Memory |
|-|-|-|
| 20 of the busy phone's helpers | 0.25 s | 95 MB |
| All 39 | 0.7 s | 180 MB |
| 1,000, with a hundred scattered pages each | 0.05 s | 20 MB |
| 1,000, with a hundred long mappings each that overlap most of the others' | 3.6 s | 780 MB |

Finely cut mappings take many steps here too, and more than in `close`. If 100,000 long mappings
nearly all overlap each other, at different edges, `close` takes 13 s and `free` 22 s.

**Very many processes.** These times are from a machine on which `close tmp/before helper1` takes 32 ms.
On 100,000 processes with a page each, `regions`, `close` and `free` take 0.1 to 0.3 s when they're given
every name or pid. Each round of sparing looks at all the candidates between the lowest and highest pids
whose figures changed. So if those 100,000 share their pages at random, `free` takes 4 s, and that grows
with the square of their number.

**Overlapping mappings can take minutes.** A long mapping takes a step for each part that other mappings
cut it into, so the time grows with the square of their number. Here each process has 20 long mappings,
whose ends are drawn at random in 4 GB, and `growth` compares two such captures. These times are from the
same machine as the last, and a slower one has taken 76 s for `processes` on 5,000.

| Processes | `processes` | `regions` | `growth` |
|-|-|-|-|
| 1,000 | 1.2 s | 1.2 s | 9 s |
| 5,000 | 26 s | 27 s | 3.5 minutes |

## What's proved, and what isn't

src/ownership.stet says what each figure means, one byte at a time. The main claims are on
`usage.survey`, which `processes` and `regions` call, on `release.if_closed`, which `close` calls, and
on `freeing.plan` and `choice.Need.choose`, which `free` calls. Their lemmas are in src/proofs/.

**Proved,** for every capture:
- The proportional shares add up exactly to the bytes of RAM that any process maps, and the swap
  shares to the bytes of swap.
- A page that a process maps twice counts once for it. Each process's resident, private, proportional,
  swapped and swap share figures are exactly as the table above defines them, so no swap is counted as
  RAM. Its regions add up to those figures, but how they're split among its regions is only tested.
- Each user of a shared page pays an equal part of it, to within a byte.
- A byte is called releasable only if every process that maps it is in the group. The figures for
  what's released, still used and held are exact, in `close` and in `free`.
- `close --region` counts exactly the bytes that the group maps in the chosen regions, each once and in
  the row that it has without the option. With every name, it gives the same figures as with none.
- A group that `free` offers has only candidates.
- Where several counts are packed into one word for speed, none spills into another, in any command.

**Where the proofs stop:**
- They start from the capture as it's held in memory, and end at the figures. Reading the text, which
  includes noting each page's region, and printing the tables are only tested.
- They cover the runs that finish. A bug could still stop one.
- The search in `free` is proved for whatever lots (see Speed) and amount it's given. No member of its
  group can be spared, and each process's "less" or "more" is the difference that it makes. No smaller
  group is enough, and none of the same size releases more, if there are up to 20 candidates, or three
  of up to 100 are enough, or any one is. Finding the lots, handing the search the amount, and turning
  its answer into rows and the sentence about a smaller group are only tested.
- For `growth`, they cover only steps in counting a page's users and working out its shares. The
  figures and causes that it prints aren't proved.

**Checked on every run.** If a check fails, the command stops with exit code 101 and no figures.
- A group that `free` offers really releases the amount, and it says "Not enough" only when no group
  of the candidates is enough. Both are proved only because it runs `close`'s proved code on its group,
  and stops if the search had a different figure.
- In every command, the first and last line of each run that's decoded the fast way are read again the
  plain way, and as many pages are sorted as were decoded. That wouldn't notice a line that was misread
  or skipped in the middle of a run.
- Except in `growth`, each batch of single pages belongs to one process, and is charged only to it. The
  proofs rely on that check.
- In `processes` and `regions`, the bytes in use, which are counted separately, equal the total of
  the shares.
- In `close --region`, the capture was read in enough detail to tell each page's region.
- In `growth`, the causes add up to the change in the bytes in use.

**Only tested:**
- The aliased column, each row of `regions`, and all that `growth` reports. These match a slow model
  that looks at one 4K page at a time, on generated machines with aliases, large pages and swap, and so
  do the proved figures. Each process's growth is also compared with the change in its proved share.
- The lots give the same figures as `close`, for every group of the candidates on such machines. The
  whole answer of `free`, with its ties, its order of sparing and its rows, matches a slow search that
  asks `close` about each group.
- The decoder gives the same capture and the same errors as reading a line at a time, in many styles,
  with damage, and wherever the text is cut into chunks.
- A capture that breaks the format or is cut short is refused. There's no checksum, so damage that
  leaves a valid capture isn't noticed.
- A file whose size or modification time changes while it's read is refused. A change that leaves both
  alone, as a write through a memory map can, may mix two captures with no warning. A pipe isn't
  checked, and nor is standard input that was partly read before the command started.
- Finding the processes and regions that the command line names, and reading its amount.
- The three marks in names change nothing that any command prints.
- Which rows `regions --region` lists, and their total.
- Each command's output, on the examples and on four million mappings. `processes` and `regions` are
  also run on a page with 65,534 users and `growth` on one with 1,022, which are the most that their
  tallies count, and each with one user more. `free` is also run with 100 and 1,000 candidates,
  `--region` with 10,000 regions, and `regions`, `close` and `free` with 100,000 names or pids.
