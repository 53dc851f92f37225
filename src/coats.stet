// Adds the undercoats to a plan that has one coat of each ink.
//
// Each undercoat sends the shirt right around to the same screen, and everything after it happens
// that much later. It takes one revolution, or two if the screen stands right after the press's
// only dryer, where the shirt comes back too hot.
import ./ink_order { undercoats_are_counted }
import ./job { Job, extra_coats, undercoats_of }
import ./plan {
  Plan, Step, Stop, Undercoat, flashes_at_once, has_cooled, has_its_undercoats, has_one_layout,
  is_before, is_done_by, is_flashed_at_once, is_valid, last_coats_are_valid, neighbors_suffice,
  print_order, passes_no_dryer, stays_on_press,
}

part coats_proof

pub spec fn is_after_only_dryer(job: Job, plan: Plan, step: Step) -> Bool {
  plan.dryer_stations.size == 1
    and step.print.station
      == if plan.dryer_stations[0] == job.stations { 1 } else { plan.dryer_stations[0] + 1 }
}

// The revolutions that the shirt spends only on cooling between this ink's coats.
pub spec fn waits_of(job: Job, plan: Plan, step: Step) -> Int {
  if is_after_only_dryer(job, plan, step) { undercoats_of(job, step.ink) } else { 0 }
}

pub spec fn waits(job: Job, plan: Plan) -> Int { plan.steps.sum(step => waits_of(job, plan, step)) }

pub spec fn is_rising(stations: [Int]) -> Bool {
  every j in 0..stations.size {
    every i in 0..j { stations[i] < stations[j] }
  }
}

pub spec fn is_ready_for_undercoats(plan: Plan) -> Bool {
  is_rising(plan.dryer_stations)
    and flashes_at_once(plan)
    and plan.revolutions <= 1 << 58  // Any job takes fewer, so no sum overflows.
}

pub fn add_undercoats(job: Job, single: Plan) -> Plan {
  proved require last_coats_are_valid(job, single) and is_ready_for_undercoats(single)
  proved require single.dryer_stations.size > 0 or not job.has_extra_coats()
  claim is_valid(job, result) and flashes_at_once(result)
  claim result.revolutions == single.revolutions + extra_coats(job) + waits(job, single)
  claim print_order(result) == print_order(single)
  claim result.dryer_stations == single.dryer_stations
  claim never panics

  var steps = List<Step>(), delay = 0
  for at, step in single.steps {
    invariant steps.size == at and delay == delay_before(job, single, at)

    // Each ink is put off by the undercoats of those before it.
    invariant every i in 0..at {
      is_coated(job, single, single.steps[i], delay_before(job, single, i), steps[i])
    }

    coated = with_undercoats(job, single, step, delay)
    delay = coated.print.revolution - step.print.revolution
    steps.push(coated)
  }

  found = Plan {
    revolutions: single.revolutions + delay,
    dryer_stations: single.dryer_stations,
    steps,
  }

  proof coated_plan_is_valid(job, single, found)
  proof delays_add_up(job, single)
  found
}

// `delay` is the number of revolutions that the earlier inks' undercoats took.
fn with_undercoats(job: Job, single: Plan, step: Step, delay: Int) -> Step {
  proved require can_be_coated(job, single, step) and 0 <= delay <= 1 << 61
  claim is_coated(job, single, step, delay, result)
  claim never panics

  var undercoats = List<Undercoat>(), print = step.print.later_by(delay)
  for coat in 1..job.inks[step.ink].coats {
    invariant print.revolution
      == step.print.revolution
        + delay
        + (coat - 1)
        + if is_after_only_dryer(job, single, step) { coat - 1 } else { 0 }
    invariant lead_up_to(job, single, undercoats, step.print.revolution + delay, print)

    flash = next_dryer(single.dryer_stations, print)
    undercoats.push(Undercoat { print, flash })
    print = print.later_by(if flash.cools_by(print.later_by(1), job) { 1 } else { 2 })
  }

  flash = step.flash?.later_by(print.revolution - step.print.revolution)
  Step { ink: step.ink, undercoats, print, flash }
}

// The first dryer that the shirt meets after this print.
fn next_dryer(dryer_stations: [Int], print: Stop) -> Stop {
  proved require dryer_stations.size > 0 and is_rising(dryer_stations)
  proved require not dryer_stations.has(print.station) and print.revolution <= 1 << 62
  claim dryer_stations.has(result.station) and is_before(print, result)
  claim passes_no_dryer(dryer_stations, print, result)
  claim never panics

  passed = dryer_stations.partition_point(station => station < print.station)
  if passed < dryer_stations.size {
    Stop { revolution: print.revolution, station: dryer_stations[passed] }
  } else {
    Stop { revolution: print.revolution + 1, station: dryer_stations[0] }
  }
}
