// Which regions a report counts.
import ./capture { Region }

// The names are in the order that they were first given.
pub type Scope = everything | only(names: Set<Text>)

pub fn Scope.has(self, region: Region) -> Bool {
  match self {
    :everything => true
    :only(names) => names.has(region.name)
  }
}
