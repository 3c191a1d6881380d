# Reviews

## 2027-01-08, at 1af3734
**No bug found.**

### What was tried
- Every command, and `--region`, against a separate page-by-page model, on about 4,500 generated pairs
  of captures, from files and pipes. They had up to 1,100 processes and about 250,000 mappings, with
  aliases, large pages, swap, reused pids, renamed and split regions, addresses at the 1 TB and 2^52
  edges, mixed styles of line, and names such as `end` and `--region`. All the figures matched, and so
  did the groups that `free` chose, on captures of up to 30 processes.
- About 23,000 damaged or cut captures, read by the decoder and a line at a time. The figures, errors
  and line numbers were the same.
- Odd arguments and amounts, names in other scripts, a full disk, a capture given twice, the program's
  own output, a link, two named pipes with one writer, and a file that's rewritten, cut or renamed
  over during a run.
- The busy phone: all 249 names give the same figures as no `--region`, and each process's growth is
  the change in its share.
- Exactly 2^62 bytes mapped, and four million mappings as aliases of one page, as 20,000 processes, as
  runs of 16K pages, above 1 TB, and inside 1G pages. None took over 5 s.

### For the owner to decide
README.md names each of these gaps, so they aren't counted as bugs.
1. **Should a file that's rewritten through a memory map be noticed?** A writer that keeps the capture
   mapped can change it without changing its size or modification time. With the busy phone's first
   process name and last mapping changed that way during `processes`, three runs of three exited with 0
   and printed a report that matched neither version. Ordinary writes were refused every time.
2. **Is a much larger group acceptable from `free`, with over 20 candidates?** Let processes 1 to 20
   share the same 404K, and 21 have 400K of its own. Asked for 400K from them all, `free` closes 1 to 20,
   though closing 21 alone is enough. It follows its rule, and says that a smaller group may exist.
3. **Does the settled rule on finely cut mappings stand, if it can mean minutes?** With 5,000 processes
   that each have 20 long mappings, overlapping at random in 4 GB, `processes` took 68 s, and `regions`
   and `growth` were stopped after a minute. For such a capture README.md gives only the times of `close`
   and `free`, which were 7 s and 14 s here. It's unlike a phone.

The owner has already settled that there's no checksum. About one in seven of the damaged captures was
still valid, and gave figures.

## 2027-01-08, at 354d3fb
**No bug found.** This review looked where the one above didn't.

### What was tried
- Every command, and `close --region`, against a new page-by-page model, on 75 pairs of captures of
  75 to 190 MB each. `growth` reads those in several turns. They had up to 2,500 processes, in the same,
  reversed or shuffled order, and comments of several megabytes. Each run used a file or a pipe, and
  was set to between 1 and 16 cores. Every row of `processes`, `regions`, `close` and `growth` matched,
  and so did the released figure and the verdict of `free`.
- The same on about 200 smaller pairs, with a `--no-avx512` build and a `--dev` build.
- The order of sparing and the rows of `free` against `close`, on six captures of up to 2,316 processes.
- A capture of 4.6 GB, a report of 3 GB, and the line numbers of mistakes millions of lines down.
- Writers and readers that pause for over five minutes, sockets, pipes that don't block, a terminal,
  input a byte at a time, and stopping and continuing the program.
- Closed standard streams, a limit on the output's size, file dates from 1901 to 2440, odd paths, and
  `--`, `-h` or nothing as a region's name.
- Times on other shapes of capture: 1.5 million small regions, short runs with a COUNT, a zero page
  that's mapped millions of times, and 100,000 processes. The slowest was `growth`, at 16 s and about
  3 GB for 16 million mappings in 1.5 million regions, apart from the first case below.

### For the owner to decide
The three questions above are still open. These aren't counted as bugs either.
1. **Does it matter that naming very many processes is slow?** On a capture of 100,000 processes called
   `app1` to `app100000`, `close` took 109 s when given all those names, 11 s with 10,000 of them, and
   5 s with all the pids. With one name it took 0.7 s. No phone has that many, but README.md times
   `free` on 100,000 candidates, and doesn't mention this cost.
2. **Should a mark of text direction in a name refuse the whole capture?** A name with U+200F, which
   Hebrew and Arabic labels can have, gives "expected a name in UTF-8, with no control characters" and
   exit code 1. So does U+2028. The error gives the line, but the mark is invisible there.
3. **Should one long name widen every row?** With 1.5 million regions, giving one of them a name of
   1,024 characters took the report of `growth` from 250 MB to 3 GB, and its memory from 2.9 to 5.7 GB.

## The owner's decisions, 2027-01-08
All six questions above are answered. It's accepted that a rewrite through a memory map isn't noticed,
and the rule on finely cut mappings stands, with a warning in README.md. The other four were faults,
and are fixed.
