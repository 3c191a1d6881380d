// Which regions a report counts.
import ./capture { Region }
import ./units { Pid }

// The names are in the order that they were first given.
pub type Scope = everything | only(names: Set<Text>)

pub fn Scope.has(self, region: Region) -> Bool {
  match self {
    :everything => true
    :only(names) => names.has(region.name)
  }
}

// `close` marks each piece of memory with these bits.
pub const by_group: u8 = 1     // the group maps it in a region of the scope
pub const by_survivor: u8 = 2  // a process outside the group maps it, in any region

// What a region is to `close`. An uncounted one closes with the rest of the group.
pub table Role | bit: u8 {
  surviving    | by_survivor
  counted      | by_group
  uncounted    | 0
}

pub fn Scope.role_of(self, region: Region, group: Set<Pid>) -> Role {
  if not group.has(region.pid) { return :surviving }
  if @has(region) { :counted } else { :uncounted }
}
