// Works out how many revolutions a job takes, by counting and without a search.
//
// In R revolutions, a shirt passes D dryers R × D times, and each flash takes one of those passes.
// A dryer can only work on every revolution if the station after it is empty. If the press has no
// station to spare for that, the dryer has to sit out one pass, so that the station after it can be
// used. So R × D has to cover the flashes and those idle passes. Nothing else matters, since any
// number of screens can go between two dryers.
import ./job { Job }

pub data Budget {
  revolutions: Int,
  dryers: Size,
  idle_passes: Size,  // How many of the dryers have to sit out a pass.
}

// The count above, as proofs know it.
pub spec fn is_enough(job: Job, ends_on_flash: Bool, revolutions: Int, dryers: Int) -> Bool {
  flashes = job.flash_count()
  empty_stations = job.stations - job.inks.size - dryers
  idle_passes = max(0, dryers - empty_stations - Int(ends_on_flash))
  revolutions >= 1
    and 0 <= dryers <= min(job.dryers, flashes)
    and empty_stations >= 0
    and flashes + idle_passes <= revolutions * dryers
}

// Whether this budget is enough, and none has fewer revolutions, or as many and fewer dryers.
pub spec fn is_cheapest(job: Job, ends_on_flash: Bool, budget: Budget) -> Bool {
  empty_stations = job.stations - job.inks.size - budget.dryers
  is_enough(job, ends_on_flash, budget.revolutions, budget.dryers)
    and budget.idle_passes == max(0, budget.dryers - empty_stations - Int(ends_on_flash))
    and every revolutions: Int {
      every dryers: Int {
        if is_enough(job, ends_on_flash, revolutions, dryers) {
          budget.revolutions < revolutions
            or (budget.revolutions == revolutions and budget.dryers <= dryers)
        }
      }
    }
}

// The budget with the fewest revolutions, and then the fewest dryers. It's none if the press has no
// room for the screens and, where one is needed, a dryer.
pub fn cheapest(job: Job, ends_on_flash: Bool) -> Budget? {
  claim every revolutions: Int {
    every dryers: Int {
      if is_enough(job, ends_on_flash, revolutions, dryers) {
        result is some(budget) and budget.revolutions <= revolutions
      }
    }
  }

  claim if result is some(budget) { is_cheapest(job, ends_on_flash, budget) }
  claim (result is not none)
    == if job.flash_count() == 0 {
      job.inks.size <= job.stations
    } else {
      job.inks.size < job.stations and job.dryers > 0
    }

  claim never panics

  free_stations = job.stations - job.inks.size
  flashes = job.flash_count()
  if free_stations < 0 { return none }
  if flashes == 0 { return Budget { revolutions: 1, dryers: 0, idle_passes: 0 } }

  var best: Budget? = none
  for dryers in 1..min(flashes, min(job.dryers, free_stations)) + 1 {
    invariant every enough: Int {
      every fewer in 1..dryers {
        if is_enough(job, ends_on_flash, enough, fewer) {
          best is some(budget)
            and (budget.revolutions < enough
              or (budget.revolutions == enough and budget.dryers <= fewer))
        }
      }
    }

    invariant (best is not none) == (dryers > 1)
    invariant if best is some(budget) {
      budget.dryers < dryers
        and is_enough(job, ends_on_flash, budget.revolutions, budget.dryers)
        and budget.idle_passes == max(0, 2 * budget.dryers - free_stations - Int(ends_on_flash))
    }

    idle_passes = idle_passes_for(dryers, free_stations - dryers, ends_on_flash)
    revolutions = (flashes + idle_passes).ceil_div(dryers)
    if best is some(found) and found.revolutions <= revolutions { continue }
    best = Budget { revolutions, dryers, idle_passes }
  }

  best
}

// If the job ends on a flash, one dryer can stand at the last station with no gap after it. Station
// 1 then prints before any flash, and is idle from there on.
fn idle_passes_for(dryers: Int, empty_stations: Int, ends_on_flash: Bool) -> Size {
  gaps_wanted = if ends_on_flash { dryers - 1 } else { dryers }
  max(0, gaps_wanted - empty_stations)
}
