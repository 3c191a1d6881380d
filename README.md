# whoowns

A game and its helper processes can report more memory than the phone has, because each one counts
the pages that they share. `whoowns` reads a *capture*, which is a text file of their simulated page
tables, and divides the shared pages fairly, so that the figures add up. It also shows what closing
any group of processes would release, finds which to close to free an amount, and explains the growth
between two captures.

## A first run

A capture lists each process, the named regions of its addresses, and the pages that each region maps.
This small one has a game with ten pages of its own, and two that it shares with an ad helper:

    process 410 game
      region 20000000 30000000 heap
        ram 20000000 40000000 4K 10
      region 70000000 71000000 libc.so
        ram 70000000 10000000 4K 2
    process 522 ads
      region 70000000 71000000 libc.so
        ram 70000000 10000000 4K 2
    end

There's a larger one in examples/. From the top of the project, build the program and ask it who owns
the memory there:

    $ stet build -o tmp/whoowns
    $ tmp/whoowns processes examples/menu.capture
    PROCESS      RESIDENT      PRIVATE  PROPORTIONAL    ALIASED     SWAPPED  SWAP SHARE
    410 game  436,207,616  335,282,176   368,967,680          0   8,388,608   8,388,608
    522 ads   205,783,040   20,971,520    96,600,064          0           0           0
    523 web   224,395,264   39,845,888   115,343,360  8,388,608   4,194,304   4,194,304
    total     866,385,920  396,099,584   580,911,104  8,388,608  12,582,912  12,582,912

    In use: 580,911,104 bytes (554.0 MiB) of RAM and 12,582,912 bytes (12.0 MiB) of swap.

All figures are in bytes. The resident figures add up to far more than is in use, but the proportional
ones add up to it exactly.

| Column | What it counts |
|-|-|
| Resident | The RAM that the process maps, with shared pages in full. This is the one that adds up to too much. |
| Private | The RAM that no other process maps. |
| Proportional | Private RAM, and an equal part of each shared page. |
| Aliased | Further mappings of RAM that the process has at a lower address. No other column counts them. |
| Swapped, swap share | The same as resident and proportional, for swap. |

Shared bytes are dealt like cards: with n users ranked by pid, the byte at physical address x goes to
user x mod n. Swap is dealt in the same way, by offset.

## Writing a capture

| Line | Meaning |
|-|-|
| `process PID NAME` | Starts a process. Processes can come in any order. |
| `region START END NAME` | Starts a range of its virtual addresses, not including END. |
| `ram VIRTUAL PHYSICAL SIZE [COUNT]` | Maps a page of the region, or COUNT consecutive pages. |
| `swap VIRTUAL OFFSET SIZE [COUNT]` | The same, for pages that are swapped out. |
| `end` | Ends the capture, so that one that's cut short can be refused. |

Addresses are hexadecimal, with or without `0x`, and a name is the rest of its line. A page size is a
power of two from 4K up, such as `16K`, `2M` or `1G`, and both of a mapping's addresses are multiples
of it. A process's regions and mappings go up in address, and don't overlap. Blank lines and indentation
are ignored, and a comment is a whole line that starts with `#`.

Names are UTF-8. In a capture and on the command line, they're read as if the invisible marks U+200E,
U+200F and U+061C weren't there. So those are never printed, names that differ only in them are the
same, and a name that has nothing else is missing. Any other character that changes the direction of
text refuses the capture, as does a control character or a line or paragraph separator. The error gives
the first one, as in `U+202E`.

## The commands

| Command | What it shows |
|-|-|
| `processes CAPTURE` | What each process uses, as above. |
| `regions CAPTURE [PROCESS...]` | The same columns for each region, of all processes or of those that you name. |
| `close CAPTURE PROCESS...` | What closing those processes would release. |
| `free CAPTURE AMOUNT PROCESS...` | Which of those processes to close to release that much RAM. |
| `growth BEFORE AFTER` | What changed between two captures, and why. |

A capture is a file, or `-` for standard input. A process is a pid, or a name, which stands for every
process that has it. If a process maps a page in two regions, `regions` charges it to the one with the
lower address.

The exit code is 1 for a bad capture, 2 for a bad argument or a file that can't be read or changes
while it's read, 3 if output was lost, and otherwise 4 if the candidates of `free` aren't enough.

In every table, a cell that's wider than 60 terminal columns doesn't widen its column. It's printed
whole, so only its own row is out of line. A process's cell includes its pid.

### Closing processes

`close` divides what the group maps into three rows. A page is released only if every process that
uses it is in the group, and no part of a large page is released if a process outside the group uses
any part of it.

    $ tmp/whoowns close examples/menu.capture game
    Closing 410 game would release 333,447,168 bytes (318.0 MiB) of RAM and 8,388,608 bytes (8.0 MiB) of swap.

                                                         RAM       SWAP
    released                                     333,447,168  8,388,608
    still used by other processes                100,925,440          0
    held in large pages that others use part of    1,835,008          0
    total that the group maps                    436,207,616  8,388,608

### Explaining growth

`growth` compares each process's pages at each virtual address. It puts every change in a
proportional share down to a region and a cause, such as new private pages, swapping, a copy on
write, or another process letting go of a shared page. The first table adds up each cause, and the
second shows where it happened. Here a video ad has started since the first capture:

    $ tmp/whoowns growth examples/menu.capture examples/video-ad.capture
    Before: 580,911,104 bytes (554.0 MiB) of RAM and 12,582,912 bytes (12.0 MiB) of swap.
    After:  685,768,704 bytes (654.0 MiB) of RAM and 29,360,128 bytes (28.0 MiB) of swap.

    CAUSE                                        RAM         SWAP
    process started                      +75,497,472            0
    mapped private pages                 +62,914,560            0
    shared pages became private copies    +4,194,304            0
    shared with fewer processes           +4,194,304            0
    swapped out                          -16,777,216  +16,777,216
    shared with more processes           -25,165,824            0
    total                               +104,857,600  +16,777,216

    PROCESS    REGION            CAUSE                                       RAM         SWAP
    640 video                    total                               +75,497,472            0
               decoder buffers   process started                     +50,331,648            0
               system libraries  process started                     +25,165,824            0
    522 ads                      total                               +58,720,256            0
               heap              mapped private pages                +62,914,560            0
               heap              shared pages became private copies   +4,194,304            0
               system libraries  shared with more processes           -8,388,608            0
    523 web                      total                                -4,194,304            0
               heap              shared with fewer processes          +4,194,304            0
               system libraries  shared with more processes           -8,388,608            0
    410 game                     total                               -25,165,824  +16,777,216
               system libraries  shared with more processes           -8,388,608            0
               heap              swapped out                         -16,777,216  +16,777,216

### Freeing an amount

`free` chooses which of the named processes, the *candidates*, to close. All others stay open. AMOUNT
is decimal digits, optionally followed by `K`, `M` or `G` (powers of 1,024), from 1 byte to 2^62 bytes.
A group is enough if `close` would release that much RAM for it, so swap and what's held in large pages
don't count. Here ads alone releases 20 MiB and web 38, so 100 MiB takes both:

    $ tmp/whoowns free examples/menu.capture 100M ads web
    Closing 522 ads, 523 web would release 144,703,488 bytes (138.0 MiB) of RAM and 4,194,304 bytes (4.0 MiB) of swap.

                                                         RAM       SWAP
    released                                     144,703,488  4,194,304
    still used by other processes                100,925,440          0
    held in large pages that others use part of            0          0
    total that the group maps                    245,628,928  4,194,304

    PROCESS  LESS IF IT STAYS
    523 web       123,731,968
    522 ads       104,857,600

That's what `close` prints for the group, and then how much less RAM is released if just one member
stays open.

- **With up to 20 candidates,** it chooses the fewest that are enough. A tie goes to the group that
  releases most RAM, and then to the one with the lower pid at the first difference.
- **With 21 to 100,** it first tries every group of up to three, and **with more than 100,** every single
  candidate. If any of those is enough, it chooses among them in the same way.
- **If none of those is enough,** it starts from all the candidates, and spares the one whose staying
  open leaves most RAM released, or the highest pid on a tie. It repeats that with fresh figures while
  the rest are enough. A smaller group may exist, and the answer says so.
- **If all the candidates aren't enough,** it prints what `close` does for them all, how much more each
  other process would release by closing too (leaving out zeros), and the shortfall. It exits with 4.

### Choosing regions by name

`regions` and `close` take `--region NAME`, anywhere after the command's name. Repeat it to choose
several names. NAME chooses every region whose whole name is exactly that, with the same capitals, and
there are no patterns. A name that no region in the capture has is a bad argument.

`regions` then lists and totals only the chosen regions, of the processes that you name if there are
any. Each row is the same as without the option.

`close` counts only the memory that the group maps in the chosen regions:

    $ tmp/whoowns close examples/menu.capture ads web --region heap
    Closing 522 ads, 523 web would release 69,206,016 bytes (66.0 MiB) of RAM and 4,194,304 bytes (4.0 MiB) of swap.

                                                        RAM       SWAP
    released                                     69,206,016  4,194,304
    still used by other processes                         0          0
    held in large pages that others use part of           0          0
    total that the group maps                    69,206,016  4,194,304

    Counting only: heap.

The whole group still closes, and other processes keep what they map under any name, so each byte is
in the same row as without the option. A page counts once if the group maps it in any chosen region,
even as an alias. So the figures for separate names can overlap: web's `jit code` and `jit writable`
give 8 MiB each, and 8 MiB together.

## What's proved, and what's only tested

A proof covers every capture, and a test covers only those that it tries. `stet prove` checks the
proofs, and `stet test --scripts` runs the tests.

**These are proved:**
- The proportional shares add up exactly to the bytes of RAM that any process maps, and the swap
  shares to the bytes of swap.
- A page that a process maps twice counts once for it. Each process's resident, private, proportional,
  swapped and swap share figures are exactly as the table of columns defines them, so no swap is counted
  as RAM. Its regions add up to those figures, but how they're split among its regions is only tested.
- Each user of a shared page pays an equal part of it, to within a byte.
- A byte is called releasable only if every process that maps it is in the group. The figures for
  what's released, still used and held are exact, in `close` and in `free`.
- `close --region` counts exactly the bytes that the group maps in the chosen regions, each once and in
  the row that it has without the option. With every name, it gives the same figures as with none.
- A group that `free` offers has only candidates.
- Where several counts are packed into one number for speed, none spills into another, in any command.

**The proofs have these limits:**
- They start from the capture as it's held in memory, and end at the figures. Reading the text, which
  includes noting each page's region, and printing the tables are only tested.
- They cover the runs that finish. A bug could still stop one.
- `free` first works out which processes have to close to release each part of RAM, and then searches
  that list for a group. Only the search is proved, for whatever list and amount it's given. No member
  of its group can be spared, and each process's "less" or "more" is the difference that it makes. No
  smaller group is enough, and none of the same size releases more, if there are up to 20 candidates,
  or three of up to 100 are enough, or any one is. Making the list, handing the search the amount, and
  turning its answer into rows and the sentence about a smaller group are only tested.
- For `growth`, they cover only some steps in counting a page's users and working out its shares. The
  figures and causes that it prints aren't proved.

**These are checked on every run.** If a check fails, the command stops with exit code 101 and no figures.
- A group that `free` offers really releases the amount, and it says "Not enough" only when no group
  of the candidates is enough. Both are proved only because it runs `close`'s proved code on its group,
  and stops if the search had a different figure.
- Every command has a fast way to read a run of similar lines. The first and last line of each run are
  read again the plain way, and as many pages must be kept for counting as were read. That wouldn't
  notice a line that was misread or skipped in the middle of a run.
- Except in `growth`, pages that were read the fast way are stored with their own process, and are
  charged only to it. The proofs rely on that check.
- In `processes` and `regions`, the bytes in use, which are counted separately, equal the total of
  the shares.
- In `close --region`, the capture was read in enough detail to tell each page's region.
- In `growth`, the causes add up to the change in the bytes in use.

**These are only tested:**
- The aliased column, each row of `regions`, and all that `growth` reports match a slow model that
  looks at one 4K page at a time, on generated captures with aliases, large pages and swap. So do the
  proved figures. Each process's growth is also compared with the change in its proved share.
- The list that `free` searches gives the same figures as `close`, for every group of the candidates in
  such captures. The whole answer of `free`, with its ties, its order of sparing and its rows, matches a
  slow search that asks `close` about each group.
- The fast way of reading gives the same capture and the same errors as reading a line at a time, in
  many styles, with damage, and wherever the text is divided among the cores.
- A capture that breaks the format or is cut short is refused. There's no checksum, so damage that
  leaves a valid capture isn't noticed.
- A file whose size or modification time changes while it's read is refused. A change that leaves both
  alone, as a write through a memory map can, may mix two captures with no warning. A pipe isn't
  checked, and nor is standard input that was partly read before the command started.
- The processes and regions that the command line names are found, and its amount is read correctly.
- The three marks in names change nothing that any command prints.
- `regions --region` lists the right rows, with the right total.
- Each command prints what it should, on the examples and on four million mappings. `processes` and
  `regions` are also run on a page with 65,534 users and `growth` on one with 1,022, which are the most
  that they can count the fast way, and each with one user more. `free` is also run with 100 and 1,000
  candidates, `--region` with 10,000 regions, and `regions`, `close` and `free` with 100,000 names or pids.

## Speed

All these times are from one machine, which has four Xeon cores with AVX-512, with the files in the
system's cache. bench/phone.stet prints two captures of a busy phone, each with over 16 million
scattered mappings in about 465 MB of text:

    $ stet build bench/phone.stet -o tmp/phone
    $ tmp/phone before > tmp/before; tmp/phone after > tmp/after

| Command | Time | Memory |
|-|-|-|
| `processes tmp/before` | 0.10 s | 60 MB |
| `regions tmp/before` | 0.12 s | 80 MB |
| `close tmp/before helper1` | 0.08 s | 55 MB |
| `close tmp/before helper1 --region lib7.so` | 0.09 s | 75 MB |
| `free tmp/before 4G helper1`, with 20 candidates | 0.19 s | 100 MB |
| `free tmp/before 4G helper0 helper1`, with 39 | 0.52 s | 185 MB |
| `growth tmp/before tmp/after` | 0.24 s | 135 MB |

Single 4K pages are fastest, if eight or more lines in a row are written alike and their physical
addresses or swap offsets are below 1 TB. Captures of other shapes can cost much more:

- **Other mappings are slower.** On four million 16K pages, `processes` takes 0.9 s and 210 MB.
- **`growth` takes the most memory.** On two captures of four million mappings each, which mix 4K and
  16K pages finely, it takes 4 s and 940 MB. Regions cost more than mappings do, and two million in
  each capture take 1.4 GB.
- **`free` is slow on very many candidates that share pages.** On 100,000 that each have three pages
  drawn at random from 100,000, it takes 17 s, and that grows with the square of their number. If they
  each have just a page of their own, `regions`, `close` and `free` take 0.3 to 0.4 s, given every name.
- **Overlapping mappings can take minutes.** A long mapping or a large page takes a step for each part
  that other mappings cut it into, so the time grows with the square of their number. Below, each process
  has 20 long mappings whose ends are drawn at random in 4 GB, and `growth` compares two such captures.

| Processes | `processes` | `regions` | `close` | `free` | `growth` |
|-|-|-|-|-|-|
| 1,000 | 3.6 s | 3.1 s | 0.4 s | 0.7 s | 17 s |
| 5,000 | 67 s | 67 s | 7 s | 13 s | 6 minutes |

## A guide to the code

The modules are in src/. `main` reads the command line, `input` loads the captures, and `report` gets
the figures and words the answer. `capture` holds one capture, and `units` has its addresses and amounts.

**Reading.** All cores read the text, a chunk at a time (`scanner`). A run of similar lines is decoded
eight at a time, by the layout of its first (`layout`, `decoder`), and any other line goes to `parser`.
`builder` checks that the lines fit together. A mapping then goes one of two ways, which give the same
figures.
- A decoded 4K page is a *single page*, and a run of them is a *stretch*. They're sorted into *zones* of
  256 MB, at two to four bytes each (`zones`). The cores share out the zones (`sweeps`), and count each
  in a table that fits the cache.
- Every other mapping takes 24 bytes in one flat array. Physical memory is cut into *spans* wherever a
  mapping starts or ends, so a large page is counted in one step, and memory use doesn't depend on how
  high the addresses are (`spans`, `walk`). A single page that has to go this way too is a *stray*, and
  `strays` lists the reasons.

**Counting.** Each command counts the single pages first, and then the mappings and the strays.

| Command | It starts at | Its single pages are counted in |
|-|-|-|
| `processes`, `regions` | `usage.survey` | `page_usage`, in two passes |
| `close` | `release.if_closed` | `page_release`, in one pass |
| `free` | `freeing.plan` | `holdings` |
| `growth` | `growth.explain` | `page_growth` and `zone_growth` |

`free` divides RAM into *lots*, each of which is released only if all of its holders close (`holdings`,
`lots`). `choice` then hands those to one of three searches: `choice_by_masks`, `choice_by_small_groups`
or `choice_by_sparing`. `growth` reads both files in turns and pairs their pages by virtual address, so a
page that hasn't changed is kept and counted once (`intervals`, `pairing`).

**Proofs and tests.** `ownership` says what each figure means, one byte at a time. The main claims are on
`usage.survey`, `release.if_closed`, `freeing.plan` and `choice.Need.choose`, and their lemmas are in
src/proofs/. A module's tests are beside it, and the slow model is src/model.tests. The tests in
src/end_to_end/ run whole commands on a simulated machine, and the scripts in test/ run the built program.
