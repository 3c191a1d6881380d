// Why it's enough to try all the candidates together before saying that no group of them will do.
part of freeing

// Closing more processes never releases less, even of large pages.
proof fn a_part_releases_no_more(capture: Capture, whole: Set<Pid>) {
  claim every group: Set<Pid> {
    if whole.has_all(group) { ram_released(capture, group) <= ram_released(capture, whole) }
  } by {
    (fewer, more) = (Closing { capture, group }, Closing { capture, group: whole })
    prove every byte: Location {
      if fewer.outcome_of(byte) is :released { more.outcome_of(byte) is :released }
    }
  }
}
