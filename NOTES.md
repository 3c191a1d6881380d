# Notes

## Open questions about the spec
- **What does a capture look like?** The spec gives no format, so README.md defines one in text.
- **Is the rest of a large page released if a survivor uses one part of it?** That depends on
  whether the kernel splits the page. We take the safer answer: none of it is called releasable,
  and `close` shows the rest on a line of its own.
- **Which region pays for a page that one process maps in two regions?** The one with the lower
  virtual address. The other shows it as aliased, so a process's regions add up to the process.
- **Are "a few passes" enough, if a pass can take many steps for one line?** A mapping takes a step
  for each part that any other mapping cuts it into. If 300 processes each map the same 4 GB in one
  line, and another maps it as a million single pages, `processes` takes 4 s and `growth` 11 s. We
  take that to be unlike a phone. Counting by ranges would avoid it, but the walk and its proofs
  would have to be rewritten.
- **Should a capture have a checksum?** It has none, so that one can be written by hand. A changed
  digit or a lost line that leaves it valid gives wrong figures with no warning.

## Rules that must always hold
1. The proportional shares add up exactly to the mapped physical bytes in use.
2. Nobody pays more or less than an equal part of a shared page, to within a byte.
3. A page that one process maps twice counts once for that process.
4. A page is called releasable only if every process that uses it is in the group being closed.
5. A swapped page is never counted as RAM.
6. The causes of growth add up exactly to the change between the two captures.
7. A capture that breaks the format or is cut short is refused, and never gives figures.

## Other rules
- Users are counted for each 4K part of a large page. So a part that nobody else maps is private,
  though `close` may not call it releasable.
- A mapping in swap and one in RAM are never the same page, so there's no swap cache.
- Only the processes in the capture count as users. A released page of a file may stay in a real
  kernel's cache until the memory is needed.
- A number on the command line is a pid, even if some process has it as its name. A word that matches
  no process is an error.
- `growth` takes two processes to be the same if both pid and name match, and matches their regions
  by name. Regions of one process that have the same name are reported together.
- `growth` infers causes from the two captures alone. A page that went from a shared frame to a
  different private one is called a copy, and any other change of frame is a replacement.
- `growth` lists the largest growth in RAM first, and leaves out a region's cause that nets to zero.
- A capture keeps to the limits of 64-bit hardware: virtual addresses up to 2^57, and physical
  addresses and swap offsets up to 2^52. Pids and counts go from 1 to 2^32 - 1, and all the mappings
  together can't exceed 2^62 bytes, so that no total overflows.
- A file whose size or modification time changes while it's read is refused, with exit code 2. One
  that's renamed over or removed is read as it was.
- Names are UTF-8, with no control characters.
