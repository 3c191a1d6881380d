// Explains the change in each process's proportional share between two captures.
//
// It walks both captures' mappings side by side, and compares what's at each virtual address. Every
// byte of either capture's shares goes to exactly one cause, so the causes add up to the whole
// change.
import ./capture { Capture }
import ./causes { Cause }
import ./page_growth
import ./pairing { Paired }
import ./sides { after_side, before_side, side_count }
import ./units { Amount, Pid, Store }
import ./walk { Piece, Walk }

// Regions grow and move, and pids are reused, so the two captures are matched by names as well.
pub data Owner { pid: Pid, process: Text, region: Text }

pub data Change { owner: Frozen<Owner>, cause: Cause, amount: Amount }

// There's at most one change for each owner and cause, and none that comes to nothing.
pub data Growth { before: Amount, after: Amount, changes: List<Change> }

pub fn Growth.total(self) -> Amount {
  Amount { ram: @after.ram - @before.ram, swap: @after.swap - @before.swap }
}

pub fn explain(take paired: Paired) -> Growth {
  var singles = page_growth.count(paired)
  var before = take paired.before, after = take paired.after
  before.keep_strays(singles.strays_in(paired.pairing, before_side))
  after.keep_strays(singles.strays_in(paired.pairing, after_side))

  (owners, by_region) = find_owners(before, after)
  var earlier = Cursor(before, by_region[before_side]), later = Cursor(after, by_region[after_side])
  var ledger = Ledger { amounts: List.filled(owners.size * Cause.all.size, Amount {}) }
  compare(edit earlier, edit later, edit ledger)

  singles.settle(paired.pairing, earlier.stand_ins, later.stand_ins)
  origins = [earlier.stretch_origins(before), later.stretch_origins(after)]
  for number, interval in paired.pairing.intervals {
    side = if interval.stretches[before_side] is none { after_side } else { before_side }
    origin = origins[side][interval.stretch(side)]
    singles.visit_changes(number, (cause, store, bytes) => ledger.post(origin, cause, store, bytes))
  }

  var changes = List<Change>(), explained = Amount {}
  for number, owner in owners {
    for cause in Cause.all {
      amount = ledger.amount(number, cause)
      if amount != (Amount {}) { changes.push(Change { owner, cause, amount }) }
      explained = explained.plus(amount)
    }
  }

  growth = Growth {
    before: earlier.walk.in_use().plus(singles.in_use[before_side]),
    after: later.walk.in_use().plus(singles.in_use[after_side]),
    changes,
  }

  if explained != growth.total() { panic("the causes should add up to the change") }
  growth
}

// Each step takes the lowest range of addresses over which neither capture's piece changes.
fn compare(edit earlier: Cursor, edit later: Cursor, edit ledger: Ledger) {
  loop {
    if size_alone(earlier, later) is some(size) {
      (origin, piece) = earlier.advance(size)
      ledger.remove(origin, piece)
    } else if size_alone(later, earlier) is some(size) {
      (origin, piece) = later.advance(size)
      ledger.add(origin, piece)
    } else if (earlier.piece, later.piece) is (some(first), some(second)) {
      size = min(first.size, second.size)
      (old_origin, was) = earlier.advance(size)
      (origin, now) = later.advance(size)
      if old_origin.owner == origin.owner {
        ledger.replace(origin, was, now)
      } else {
        ledger.remove(old_origin, was)
        ledger.add(origin, now)
      }
    } else {
      return
    }
  }
}

// Returns how much of this cursor's piece comes before the other's, if any does.
fn size_alone(cursor: Cursor, other: Cursor) -> Size? {
  piece = try cursor.piece
  next = other.piece else return piece.size
  pid = cursor.origins[piece.region].pid
  next_pid = other.origins[next.region].pid
  if pid < next_pid { return piece.size }
  if pid > next_pid or piece.virtual >= next.virtual { return none }
  min(piece.size, next.virtual - piece.virtual)
}

// Says why one page of a region could cost a different amount in the two captures.
fn cause_of(was: Piece, now: Piece) -> Cause {
  if was.store() != now.store() { return causes.of_swap(now.store()) }
  if was.location != now.location { return causes.of_move(was.users > 1, now.users > 1) }
  causes.of_kept_page(was.users, now.users, was.is_alias != now.is_alias)
}

// What the comparison needs to know about a region, so that it never has to compare names.
data Origin { pid: Pid, owner: Size, is_process_in_both: Bool }

// Numbers the owners as they first appear, and returns the origin of each region of each capture.
fn find_owners(before: Capture, after: Capture) -> (List<Frozen<Owner>>, [List<Origin>; 2]) {
  var owners = List<Frozen<Owner>>(), origins: [List<Origin>; 2] = [[], []]
  var numbers = Map<(Pid, Str, Str), Size>()
  for side in 0..side_count {
    whole = if side == before_side { before } else { after }
    for own in whole.regions.chunks_by(region => region.pid) {
      pid = own[0].pid
      process = whole.name_of(pid)
      is_process_in_both = before.has_process(pid, process) and after.has_process(pid, process)
      for region in own {
        owner = numbers.get_or_insert((pid, process, region.name[..]), owners.size)
        if owner == owners.size {
          owners.push(Frozen.of(Owner { pid, process, region: region.name }))
        }

        origins[side].push(Origin { pid, owner, is_process_in_both })
      }
    }
  }

  (owners, origins)
}

// One capture's walk, and the part of its current piece that hasn't been compared yet.
type Cursor { walk: Walk, origins: [Origin], piece: Piece? = none, stand_ins: List<Piece> = [] }

fn Cursor.new(capture: Capture, origins: [Origin]) -> Cursor {
  var cursor = Cursor { walk: Walk(capture), origins }
  cursor.next_piece()
  cursor
}

fn Cursor.stretch_origins(self, capture: Capture) -> List<Origin> {
  var regions = List.filled(capture.stretches.size, 0)
  for index, region in capture.regions {
    regions[region.first_stretch..region.end_stretch].fill(index)
  }

  regions.map(region => @origins[region])
}

// A stand-in has been compared already, as a single page, so its piece is only set aside.
fn Cursor.next_piece(edit self) {
  @piece = @walk.next()
  while @piece is some(piece) and piece.is_stand_in {
    @stand_ins.push(piece)
    @piece = @walk.next()
  }
}

// Takes the first `size` bytes of the current piece.
fn Cursor.advance(edit self, size: Size) -> (Origin, Piece) {
  piece = @piece else panic("only a cursor that has a piece advances")
  if size == piece.size { @next_piece() } else { @piece = piece.without_first(size) }
  (@origins[piece.region], Piece { ..piece, size })
}

// An amount for each owner and cause.
type Ledger { amounts: List<Amount> }

fn Ledger.amount(self, owner: Size, cause: Cause) -> edit Amount {
  @amounts[owner * Cause.all.size + Int(cause)]
}

// A process that's in only one of the captures has started or exited, whatever its pages did.
fn Ledger.post(edit self, origin: Origin, cause: Cause, store: Store, bytes: Int) {
  as_whole: Cause = if cause is :unmapped { :exited } else { :started }
  @amount(origin.owner, if origin.is_process_in_both { cause } else { as_whole }).add(store, bytes)
}

fn Ledger.add(edit self, origin: Origin, now: Piece) {
  @post(origin, causes.of_new_page(now.users), now.store(), now.share())
}

fn Ledger.remove(edit self, origin: Origin, was: Piece) {
  @post(origin, :unmapped, was.store(), -was.share())
}

fn Ledger.replace(edit self, origin: Origin, was: Piece, now: Piece) {
  edit amount = @amount(origin.owner, cause_of(was, now))
  amount.add(was.store(), -was.share())
  amount.add(now.store(), now.share())
}
