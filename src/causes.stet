// The reasons why a page can cost a process more or less than it did.
import ./units { Store }

// The order of the rows breaks ties in the report. There can be at most 16 (see `cause_bits`).
pub table Cause  | description: Str {
  started        | "process started"
  exited         | "process exited"
  mapped_private | "mapped private pages"
  mapped_shared  | "mapped shared pages"
  unmapped       | "unmapped"
  swapped_in     | "swapped in"
  swapped_out    | "swapped out"
  copied         | "shared pages became private copies"
  replaced       | "replaced by other pages"
  alias_moved    | "counted at another alias"
  fewer_users    | "shared with fewer processes"
  more_users     | "shared with more processes"
  rounding       | "rounding among different sharers"
}

// `cause_words` in zone_growth.stet packs a cause into this many bits.
pub const cause_bits = 4

claim every cause: Cause { Int(cause) < 1 << cause_bits }

// The page is at an address that had none.
pub fn of_new_page(users: Int) -> Cause {
  if users == 1 { :mapped_private } else { :mapped_shared }
}

pub fn of_swap(new_store: Store) -> Cause {
  if new_store is :ram { :swapped_in } else { :swapped_out }
}

// The page is at another place in the same store.
pub fn of_move(was_shared: Bool, is_shared: Bool) -> Cause {
  if was_shared and not is_shared { :copied } else { :replaced }
}

// The page is where it was.
pub fn of_kept_page(old_users: Int, users: Int, has_alias_moved: Bool) -> Cause {
  if has_alias_moved { return :alias_moved }
  if users < old_users { return :fewer_users }
  if users > old_users { return :more_users }
  :rounding
}
