# Notes

## Open questions about the spec
None.

## Rules that must always hold
1. The proportional shares add up exactly to the mapped physical bytes in use.
2. Nobody pays more or less than an equal part of a shared page, to within a byte.
3. A page that one process maps twice counts once for that process.
4. A page is called releasable only if every process that uses it is in the group being closed.
5. A swapped page is never counted as RAM.
6. The causes of growth add up exactly to the change between the two captures.
7. A capture that breaks the format or is cut short is refused, and never gives figures.
8. A group that `free` offers has only candidates, really releases the amount by `close`'s rules, and
   has no member that could be spared. Unless it says that a smaller group may exist, no smaller
   group is enough.
9. `free` says "Not enough" only when no group of the candidates is enough.
10. Every figure of `free` agrees with `close` on the same capture, with aliases, large pages and swap.
11. `--region` only chooses what's counted. It never changes a row of `regions`, or which of `close`'s
    rows a byte is in.
12. Choosing every name in the capture gives the same figures as leaving `--region` out.
13. The marks U+200E, U+200F and U+061C in a name never change a figure, or which processes and regions
    are matched.

## Other rules
The owner has settled these six:
- Captures are text, in the format that README.md defines.
- No part of a large page is releasable if a survivor uses any part of it.
- If a process maps a page in two regions, the one with the lower virtual address pays for it.
- A finely cut mapping may take many steps: one for each part that other mappings cut it into.
- A capture has no checksum, so damage that leaves it valid gives wrong figures with no warning.
- A file that's rewritten through a memory map while it's read isn't noticed, if its size and
  modification time stay the same.

The rest are our own choices:
- `close --region` counts a byte once if any member maps it in a chosen region, even as an alias that
  another region pays for in `regions`. So the figures for separate names can overlap.
- With `--region`, the group still closes whole. Its other regions keep nothing in use, but a large page
  in one of them can hold a chosen byte, as it does without the option.
- The word after `--region` is the name, even if it starts with a dash. An unknown process is reported
  before an unknown region, and of several unknown regions, the first.
- `free` checks its amount before it reads the capture, so a bad amount is the error that's reported
  if both are bad. An amount may have leading zeros.
- "Not enough" is an answer, so `free` prints nothing on standard error with exit code 4.
- Users are counted for each 4K part of a large page. So a part that nobody else maps is private,
  though `close` may not call it releasable.
- A mapping in swap and one in RAM are never the same page, so there's no swap cache.
- Only the processes in the capture count as users. A released page of a file may stay in a real
  kernel's cache until the memory is needed.
- A number on the command line is a pid, even if some process has it as its name. A word that matches
  no process is an error.
- `growth` takes two processes to be the same if both pid and name match, and matches their regions
  by name. Regions of one process that have the same name are reported together.
- `growth` infers causes from the two captures alone. A page that went from a shared frame to a
  different private one is called a copy, and any other change of frame is a replacement.
- `growth` lists the largest growth in RAM first, and leaves out a region's cause that nets to zero.
- A capture keeps to the limits of 64-bit hardware: virtual addresses up to 2^57, and physical
  addresses and swap offsets up to 2^52. Pids and counts go from 1 to 2^32 - 1, and all the mappings
  together can't exceed 2^62 bytes, so that no total overflows.
- A file whose size or modification time changes while it's read is refused, with exit code 2. One
  that's renamed over or removed is read as it was.
- The three marks are left out of a word on the command line before it's taken as a pid or a name, so
  digits with a mark are a pid. A word with nothing else is an empty name, which matches nothing. Marks
  still count in an option's own name, a path or an amount, and outside a capture's names.
- Only a capture's error gives a character as `U+202E`. On the command line, a name with a refused
  character is just an unknown process or region.
