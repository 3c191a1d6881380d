// Goes through the zones on all cores, with a band of them as each job.
part proofs/sweeps

import cores
import parallel
import ./capture { Capture, Stray, are_sorted }
import ./counting_sort { sort_by_small_key }
import ./units { Store }
import ./zones { Band, Block, Zone, bands_of }

// This is enough jobs to keep the cores about equally busy.
pub const usual_band_count = 64

pub data Swept<Part> {
  bands: List<Band>,                            // in order of zone
  parts: List<Part>,                            // what was counted in each band
  strays: List<Stray>,                          // of all the bands, in order of stretch
  found: ProofOnly<List<(Part, List<Stray>)>>,  // what each band's job returned
}

// This is how every command goes through a single capture. `count` returns a band's figures, and
// the strays that those leave out.
//
// It's inline and has no claims, so that each caller's proof can follow its own `count` through it.
pub inline fn by_band<Part>(
  capture: Capture,
  band_count: Size,
  count: pure fn(Band) -> (Part, List<Stray>),
) -> Swept<Part> {
  bands = bands_of(capture.blocks, band_count)
  counted = parallel.map(bands, band => count(band))
  found: ProofOnly<List<(Part, List<Stray>)>> = proof_only(counted)
  (parts, strays) = gather(counted, capture.stretches.size)
  Swept { bands, parts, strays, found }
}

fn gather<Part>(
  take found: List<(Part, List<Stray>)>,
  stretch_count: Size,
) -> (List<Part>, List<Stray>) {
  claim are_gathered(old found, result.0, result.1) and are_sorted(result.1)

  var parts = List<Part>(), strays = List<Stray>()
  for index, (part, own) in take found {
    invariant parts.size == index, strays == strays_of(old found, index)

    parts.push(part)
    strays.extend(own)
  }

  sort_by_small_key(edit strays, stretch_count, stray => stray.stretch)
  (parts, strays)
}

// Only `growth` goes this way. It has an account for every interval and cause, which is too much to
// make for each band, so a worker keeps its tables and its sums from band to band of one store.
// Which zones it gets differs from run to run, so only the total means anything. The proofs of the
// other commands add up the bands in order, and couldn't follow that.
//
// It visits each zone that has pages. The blocks are in order of pid, and then of address.
pub fn in_any_order<Tag, Worker: Owned>(
  blocks: [Block<Tag>],
  new_worker: pure fn(Store) -> Worker,
  visit: pure fn(edit Worker, Zone),
) -> List<Worker> {
  if blocks.is_empty() { return [] }

  finished = parallel.work_through(
    Agenda<Worker> {
      bands: bands_of(blocks, usual_band_count).filter(band => band.has_pages),
      idle: [[], []],
    },
    at_once: cores.count(),
    next: (edit agenda) => {
      band = try agenda.bands.pop()
      some((band, agenda.idle[Int(band.store())].pop()))
    },
    run: (take job) => {
      band = job.0
      var worker = take job.1 else new_worker(band.store())
      for zone in band.zones(blocks) {
        if not zone.segments.is_empty() { visit(edit worker, zone) }
      }

      (band, worker)
    },
    finish: (edit agenda, take done) => agenda.idle[Int(done.0.store())].push(take done.1),
  )

  var workers = List<Worker>()
  for idle in take finished.idle { workers.append(idle) }
  workers
}

// There's a list of idle workers for each store.
type Agenda<Worker> { bands: List<Band>, idle: List<List<Worker>> }
