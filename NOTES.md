# Notes

## Open questions about the spec
None.

## Rules that must always hold
1. The proportional shares add up exactly to the mapped physical bytes in use.
2. Nobody pays more or less than an equal part of a shared page, to within a byte.
3. A page that one process maps twice counts once for that process.
4. A page is called releasable only if every process that uses it is in the group being closed.
5. A swapped page is never counted as RAM.
6. The causes of growth add up exactly to the change between the two captures.
7. A capture that breaks the format or is cut short is refused, and never gives figures.
8. Every figure and verdict of `free` agrees with `close` on the same capture. A group that it offers
   has only candidates, releases the amount, and has no member that could be spared. No smaller group
   is enough unless it says that one may exist, and it says "Not enough" only when no group of the
   candidates is enough.
9. `--region` only chooses what's counted. It never changes a row of `regions`, or which of `close`'s
   rows a byte is in, and choosing every name gives the same figures as leaving it out.
10. The marks U+200E, U+200F and U+061C in a name never change a figure, or which processes and regions
    are matched.

## Other rules
Captures:
- A capture keeps to the limits of 64-bit hardware: virtual addresses up to 2^57, and physical
  addresses and swap offsets up to 2^52. Pids and counts go from 1 to 2^32 - 1, and all the mappings
  together can't exceed 2^62 bytes, so that no total overflows.
- A file that's renamed over or removed while it's read is read as it was.

Counting:
- Users are counted for each 4K part of a large page. So a part that nobody else maps is private,
  though `close` may not call it releasable.
- A mapping in swap and one in RAM are never the same page, so there's no swap cache.
- Only the processes in the capture count as users. A released page of a file may stay in a real
  kernel's cache until the memory is needed.

`growth`:
- Two processes are the same if both pid and name match, and their regions are matched by name.
  Regions of one process that have the same name are reported together.
- Causes are inferred from the two captures alone. A page that went from a shared frame to a
  different private one is called a copy, and any other change of frame is a replacement.
- The largest growth in RAM is listed first, and a region's cause that nets to zero is left out.

The command line:
- A number is a pid, even if some process has it as its name. A word that matches no process is an error.
- The word after `--region` is the name, even if it starts with a dash. An unknown process is reported
  before an unknown region, and of several unknown regions, the first.
- `free` checks its amount before it reads the capture, so a bad amount is the error that's reported
  if both are bad. An amount may have leading zeros.
- "Not enough" is an answer, so `free` prints nothing on standard error with exit code 4.
- The three marks are left out of a word before it's taken as a pid or a name, so digits with a mark
  are a pid. A word with nothing else is an empty name, which matches nothing. Marks still count in an
  option's own name, a path or an amount, and outside a capture's names.
- A name with a character that a capture would be refused for is just an unknown process or region.
  Only a capture's error gives the character, as in `U+202E`.
