// Proves that the layout keeps every rule, within its budget. None of this runs.
part of layout

spec fn last_bay_of(ring: Ring) -> Int { ring.dryers - Int(ring.ends_on_flash) }

spec fn flashes_before(flashes: [Bool], end: Int) -> Int {
  require 0 <= end <= flashes.size

  flashes[..end].count(is_flashed => is_flashed)
}

// The number of times that the shirt has passed a dryer.
spec fn passes_before(ring: Ring, leg: Leg) -> Int { (leg.revolution - 1) * ring.dryers + leg.bay }

// Unless the job ends on a flash, bay 0 only prints on the first revolution.
spec fn is_used(ring: Ring, leg: Leg) -> Bool {
  leg.bay > 0 or ring.ends_on_flash or leg.revolution == 1
}

// The stations that the bays would take if each one without a lead had a cooling gap.
spec fn room_for(bays: [Bay]) -> Int { bays.sum(bay => max(bay.lead, 1) + bay.others) }

// Whether there are enough stretches to spend the idle passes. Each stretch after the first spends
// one, except that with an even number of dryers, one stretch has to change over to the odd bays.
spec fn can_spend(flashes: [Bool], ring: Ring, idle_passes: Int) -> Bool {
  flashes.size > 0
    and ring.ends_on_flash == flashes[flashes.size - 1]
    and (ring.dryers == 0) == (flashes_before(flashes, flashes.size) == 0)
    and idle_passes <= last_bay_of(ring)
    and (idle_passes == 0
      or idle_passes + Int(ring.dryers % 2 == 0) <= flashes_before(flashes, flashes.size - 1))
}

// While there are idle passes to spend, the stretches lead the even bays on the first revolution,
// and the odd ones on the second.
spec fn is_spending(ring: Ring, bays: [Bay], leg: Leg, spent: Int) -> Bool {
  passes = leg.bay + if leg.revolution == 2 { ring.dryers } else { 0 }
  is_even = ring.dryers % 2 == 0
  has_changed_over = is_even and passes >= last_bay_of(ring) + Int(not ring.ends_on_flash)
  1 <= leg.revolution <= 2
    and passes == 2 * spent + Int(has_changed_over)
    and every number, bay in bays {
      (bay.lead > 0)
        == if number % 2 == 0 {
          number <= passes
        } else {
          number + ring.dryers <= passes
            and not (number == 1 and is_even and not ring.ends_on_flash)
        }
    }
}

// Whether each ink has a screen of its own in its bay.
spec fn are_seated(ring: Ring, places: [Place], bays: [Bay]) -> Bool {
  bays.size == last_bay_of(ring) + 1
    and (every place in places {
      place.leg.revolution >= 1
        and place.leg.bay < bays.size
        and place.offset
          < if place.is_lead { bays[place.leg.bay].lead } else { bays[place.leg.bay].others }
    })
    and every j in 0..places.size {
      every i in 0..j {
        if places[i].leg.bay == places[j].leg.bay and places[i].is_lead == places[j].is_lead {
          places[i].offset < places[j].offset
        }
      }
    }
}

// Whether the shirt reaches `next` after `place`. If it's flashed in between, it has to have passed
// that dryer, and another one as well to reach a lead.
spec fn comes_next(ring: Ring, place: Place, is_flashed: Bool, next: Place) -> Bool {
  if not is_flashed {
    return next.leg == place.leg and next.is_lead == place.is_lead
  }

  wraps = place.leg.bay == ring.dryers
  revolution = place.leg.revolution + Int(wraps)
  dryer = if wraps { 0 } else { place.leg.bay }
  (next.leg.bay > 0 or not next.is_lead)
    and (next.leg.revolution > revolution
      or (next.leg.revolution == revolution and next.leg.bay > dryer + Int(next.is_lead)))
}

spec fn are_in_turn(flashes: [Bool], ring: Ring, places: [Place]) -> Bool {
  places.size <= flashes.size and every at in 1..places.size {
    comes_next(ring, places[at - 1], flashes[at - 1], places[at])
  }
}

// There could only be too few stretches if every flash had its own dryer, with no gap after any.
// But then one dryer fewer would do.
proof fn cheapest_can_be_spent(job: Job, flashes: [Bool], ring: Ring, budget: Budget) {
  require flashes.size > 0, flashes_before(flashes, flashes.size) == job.flash_count()
  require ring.ends_on_flash == flashes[flashes.size - 1], ring.dryers == budget.dryers
  require is_cheapest(job, ring.ends_on_flash, budget)
  claim can_spend(flashes, ring, budget.idle_passes)

  prove not is_enough(job, ring.ends_on_flash, budget.revolutions, budget.dryers - 1)
}

// One dryer would take a revolution for each flash, and at most one more.
proof fn cheapest_is_short(job: Job, ends_on_flash: Bool, budget: Budget) {
  require is_cheapest(job, ends_on_flash, budget)
  claim budget.revolutions <= job.flash_count() + 1

  prove is_enough(job, ends_on_flash, job.flash_count() + 1, min(budget.dryers, 1))
}

proof fn ends_within_budget(job: Job, flashes: [Bool], ring: Ring, budget: Budget, last: Leg) {
  require flashes.size > 0, flashes_before(flashes, flashes.size) == job.flash_count()
  require ring.ends_on_flash == flashes[flashes.size - 1], ring.dryers == budget.dryers
  require is_cheapest(job, ring.ends_on_flash, budget)
  require passes_before(ring, last)
    == flashes_before(flashes, flashes.size - 1) + budget.idle_passes
  require is_used(ring, last)
  claim last.revolution <= budget.revolutions
}

spec fn width_of(bay: Bay) -> Int {
  if bay.others == 0 { bay.lead } else { max(bay.lead, 1) + bay.others }
}

// Where a bay begins, after the bays before it and their dryers.
spec fn first_station(bays: [Bay], number: Int) -> Int {
  require 0 <= number <= bays.size
  claim 1 <= result <= 1 + number + room_for(bays[..number])

  if number == 0 {
    1
  } else {
    first_station(bays, number - 1) + width_of(bays[number - 1]) + 1
  }
}

spec fn are_numbered(bays: [Bay], dryer_stations: [Int]) -> Bool {
  dryer_stations.size <= bays.size
    and every number, station in dryer_stations { station == first_station(bays, number + 1) - 1 }
}

// Whether a step is printed at this place, and flashed at the next dryer if it's to be.
spec fn is_at(
  step: Step,
  place: Place,
  is_flashed: Bool,
  bays: [Bay],
  dryer_stations: [Int],
) -> Bool {
  bay = place.leg.bay
  wraps = bay == dryer_stations.size
  bay < bays.size
    and step.undercoats.is_empty()
    and step.print.revolution == place.leg.revolution
    and step.print.station
      == first_station(bays, bay)
        + place.offset
        + if place.is_lead { 0 } else { max(bays[bay].lead, 1) }
    and (step.flash is not none) == is_flashed
    and if step.flash is some(flash) {
      flash.revolution == place.leg.revolution + Int(wraps)
        and dryer_stations.get(if wraps { 0 } else { bay }) == flash.station
    }
}

// All that `arrange` has worked out.
spec fn is_laid_out(plan: Plan, flashes: [Bool], ring: Ring, places: [Place], bays: [Bay]) -> Bool {
  plan.steps.size == places.size == flashes.size
    and plan.dryer_stations.size == ring.dryers
    and are_seated(ring, places, bays)
    and are_in_turn(flashes, ring, places)
    and are_numbered(bays, plan.dryer_stations)
    and every at, step in plan.steps {
      is_at(step, places[at], flashes[at], bays, plan.dryer_stations)
    }
}

proof fn layout_keeps_rules(
  job: Job,
  plan: Plan,
  flashes: [Bool],
  ring: Ring,
  places: [Place],
  bays: [Bay],
) {
  require is_laid_out(plan, flashes, ring, places, bays), flashes.size > 0
  require ring.ends_on_flash == flashes[flashes.size - 1]
  require ring.dryers <= job.dryers

  // The last bay, or the dryer after it if the job ends on a flash, is on the press.
  require first_station(bays, bays.size) - 2 + Int(ring.ends_on_flash) <= job.stations
  require places[places.size - 1].leg.revolution <= plan.revolutions
  claim moves_forward(plan.steps)
  claim cools_after_flashes(job, plan.steps)
  claim stays_on_press(job, plan)
  claim has_one_layout(job, plan)

  // The bays follow each other, and each screen is between its bay's dryers.
  prove every second in 0..bays.size + 1 {
    every first in 0..second {
      first_station(bays, first + 1) <= first_station(bays, second)
    }
  }

  prove every at, step in plan.steps {
    first_station(bays, places[at].leg.bay)
      <= step.print.station
      < first_station(bays, places[at].leg.bay + 1) - 1
  }

  // The revolutions never go back, so no ink is later than the last.
  prove every j in 0..places.size {
    every i in 0..j { places[i].leg.revolution <= places[j].leg.revolution }
  }

  neighbors_suffice(job, plan)
}

proof fn flashes_at_next_dryer(
  plan: Plan,
  flashes: [Bool],
  ring: Ring,
  places: [Place],
  bays: [Bay],
) {
  require is_laid_out(plan, flashes, ring, places, bays)
  claim every j in 0..ring.dryers {
    every i in 0..j { plan.dryer_stations[i] < plan.dryer_stations[j] }
  }

  claim flashes_at_once(plan)
}
