// How a sweep's answer follows from what each band's job returned.
part of sweeps

import ../counting_sort { has_all_of }

// Whether the bands have every zone, and nothing that was found in them has been lost or added to.
pub spec fn Swept.is_whole(self) -> Bool {
  zones.tile(@bands, zones.zone_count)
    and @found.size == @bands.size
    and are_gathered(@found, @parts, @strays)
}

// Whether these are the parts that were found, in order, and just the strays that were.
spec fn are_gathered<Part: Exact>(
  found: [(Part, List<Stray>)],
  parts: [Part],
  strays: [Stray],
) -> Bool {
  all = strays_of(found, found.size)
  has_all_of(strays, all)
    and has_all_of(all, strays)
    and parts.size == found.size
    and every index, part in parts { identical(part, found[index].0) }
}

// The strays of the first few bands.
pub spec fn strays_of<Part: Exact>(found: [(Part, List<Stray>)], count: Int) -> [Stray] {
  last = found.get(count - 1) else return []
  strays_of(found, count - 1) + last.1
}
