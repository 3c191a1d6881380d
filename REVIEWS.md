# Reviews

## 2027-01-08, at 1af3734
**No bug found.**

### What was tried
- Every command, and `--region`, against a separate page-by-page model, on about 4,500 generated pairs
  of captures, from files and pipes. They had up to 1,100 processes and about 250,000 mappings, with
  aliases, large pages, swap, reused pids, renamed and split regions, addresses at the 1 TB and 2^52
  edges, mixed styles of line, and names such as `end` and `--region`. All the figures matched, and so
  did the groups that `free` chose, on captures of up to 30 processes.
- About 23,000 damaged or cut captures, read by the decoder and a line at a time. The figures, errors
  and line numbers were the same.
- Odd arguments and amounts, names in other scripts, a full disk, a capture given twice, the program's
  own output, a link, two named pipes with one writer, and a file that's rewritten, cut or renamed
  over during a run.
- The busy phone: all 249 names give the same figures as no `--region`, and each process's growth is
  the change in its share.
- Exactly 2^62 bytes mapped, and four million mappings as aliases of one page, as 20,000 processes, as
  runs of 16K pages, above 1 TB, and inside 1G pages. None took over 5 s.

### For the owner to decide
README.md names each of these gaps, so they aren't counted as bugs.
1. **Should a file that's rewritten through a memory map be noticed?** A writer that keeps the capture
   mapped can change it without changing its size or modification time. With the busy phone's first
   process name and last mapping changed that way during `processes`, three runs of three exited with 0
   and printed a report that matched neither version. Ordinary writes were refused every time.
2. **Is a much larger group acceptable from `free`, with over 20 candidates?** Let processes 1 to 20
   share the same 404K, and 21 have 400K of its own. Asked for 400K from them all, `free` closes 1 to 20,
   though closing 21 alone is enough. It follows its rule, and says that a smaller group may exist.
3. **Does the settled rule on finely cut mappings stand, if it can mean minutes?** With 5,000 processes
   that each have 20 long mappings, overlapping at random in 4 GB, `processes` took 68 s, and `regions`
   and `growth` were stopped after a minute. For such a capture README.md gives only the times of `close`
   and `free`, which were 7 s and 14 s here. It's unlike a phone.

The owner has already settled that there's no checksum. About one in seven of the damaged captures was
still valid, and gave figures.
