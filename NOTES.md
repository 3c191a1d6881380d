# Notes

## Open questions about the spec
- **What does a capture look like?** The spec gives no format, so README.md defines one in text.
- **Is the rest of a large page released if a survivor uses one part of it?** That depends on
  whether the kernel splits the page. We take the safer answer: none of it is called releasable,
  and `close` shows the rest on a line of its own.
- **Which region pays for a page that one process maps in two regions?** The one with the lower
  virtual address. The other shows it as aliased, so a process's regions add up to the process.

## Rules that must always hold
1. The proportional shares add up exactly to the mapped physical bytes in use.
2. Nobody pays more or less than an equal part of a shared page, to within a byte.
3. A page that one process maps twice counts once for that process.
4. A page is called releasable only if every process that uses it is in the group being closed.
5. A swapped page is never counted as RAM.
6. The causes of growth add up exactly to the change between the two captures.
7. A capture that's damaged or cut short is refused, and never gives figures.
