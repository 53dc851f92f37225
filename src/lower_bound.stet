// Proves that no valid plan beats the count in budget.stet, for the last coat of each ink. None of
// this runs.
//
// A station flashes at most once a revolution. If the next station holds a screen or a working
// dryer, it has to miss a revolution, unless it's the last station and the job ends there. Adding
// that up around the ring gives the bound.
import ./budget { is_enough }
import ./ink_order { can_end_on_flash }
import ./job { Job }
import ./plan { Plan, Step, is_before, last_coats_are_valid, must_follow }

// The number of stations that flash at least once.
pub spec fn dryers_used(job: Job, plan: Plan) -> Int { dryers_up_to(plan.steps, job.stations) }

pub spec fn ends_on_flash(plan: Plan) -> Bool {
  plan.steps.last() is some(step) and step.flash is not none
}

pub proof fn valid_plan_has_enough(job: Job, plan: Plan) {
  require last_coats_are_valid(job, plan)

  claim is_enough(job, ends_on_flash(plan), plan.revolutions, dryers_used(job, plan))
  claim is_enough(job, can_end_on_flash(job), plan.revolutions, dryers_used(job, plan))
  claim dryers_used(job, plan) <= plan.dryer_stations.size

  prove plan.steps[0].print.revolution <= plan.revolutions

  flashes_match_inks(job, plan, job.inks.size)
  prove flashes_up_to(plan.steps, job.stations) == job.flash_count()
  prove screens_up_to(plan.steps, job.stations) == job.inks.size
  dryers_are_in_plan(job, plan, job.stations)
  totals_up_to(job, plan, job.stations)
  cooling_up_to(job, plan, job.stations - 1)
  cooling_at_last_station(job, plan)
  last_ink_is_finisher(job, plan)
  one_more_station(plan.steps, job.stations)
}

spec fn flashes_at(step: Step, station: Int) -> Bool {
  step.flash is some(flash) and flash.station == station
}

spec fn flash_count_at(steps: [Step], station: Int) -> Int {
  steps.count(step => flashes_at(step, station))
}

spec fn screens_at(steps: [Step], station: Int) -> Int {
  steps.count(step => step.print.station == station)
}

spec fn dryers_at(steps: [Step], station: Int) -> Int { Int(flash_count_at(steps, station) > 0) }

spec fn tools_at(steps: [Step], station: Int) -> Int {
  screens_at(steps, station) + dryers_at(steps, station)
}

spec fn flashes_up_to(steps: [Step], last: Int) -> Int {
  steps.count(step => step.flash is some(flash) and 1 <= flash.station <= last)
}

spec fn screens_up_to(steps: [Step], last: Int) -> Int {
  steps.count(step => 1 <= step.print.station <= last)
}

spec fn dryers_up_to(steps: [Step], last: Int) -> Int {
  if last <= 0 { 0 } else { dryers_up_to(steps, last - 1) + dryers_at(steps, last) }
}

proof fn one_more_station(steps: [Step], station: Int) {
  require station >= 1
  claim flashes_up_to(steps, station)
    == flashes_up_to(steps, station - 1) + flash_count_at(steps, station)
  claim screens_up_to(steps, station)
    == screens_up_to(steps, station - 1) + screens_at(steps, station)
}

// There are as many flashes as inks that need one.
proof fn flashes_match_inks(job: Job, plan: Plan, end: Int) {
  require last_coats_are_valid(job, plan), 0 <= end <= job.inks.size
  claim plan.steps.count(step => step.flash is not none and step.ink < end)
    == job.inks[..end].count(ink => ink.needs_flash)

  if end > 0 {
    flashes_match_inks(job, plan, end - 1)
    pigeonhole_in_range(plan.steps, step => step.ink, 0, job.inks.size)
  }
}

// A station that flashes is one of the plan's dryers.
proof fn dryers_are_in_plan(job: Job, plan: Plan, last: Int) {
  require last_coats_are_valid(job, plan), last >= 0
  claim dryers_up_to(plan.steps, last) <= plan.dryer_stations.count(station => station <= last)

  if last > 0 { dryers_are_in_plan(job, plan, last - 1) }
}

proof fn one_tool_at(job: Job, plan: Plan, station: Int) {
  require last_coats_are_valid(job, plan)
  claim 0 <= tools_at(plan.steps, station) <= 1
}

spec fn flash_revolution(step: Step) -> Int { (step.flash else step.print).revolution }

spec fn has_flash(steps: [Step], revolution: Int, station: Int) -> Bool {
  any step in steps {
    flashes_at(step, station) and flash_revolution(step) == revolution
  }
}

proof fn once_a_revolution(job: Job, plan: Plan, station: Int, revolution: Int) {
  require last_coats_are_valid(job, plan), 1 <= revolution <= plan.revolutions
  claim flash_count_at(plan.steps, station)
    <= plan.revolutions - Int(not has_flash(plan.steps, revolution, station))

  // No two flashes at one station are in the same revolution.
  spec here = plan.steps.filter(step => flashes_at(step, station))
  pigeonhole_in_range(here, step => flash_revolution(step), 1, plan.revolutions + 1)
}

// Neither a print nor another flash comes right after a flash.
proof fn cooling_at(job: Job, plan: Plan, station: Int) {
  require last_coats_are_valid(job, plan), 1 <= station < job.stations
  claim flash_count_at(plan.steps, station) <= plan.revolutions - tools_at(plan.steps, station + 1)

  prove plan.steps[0].print.revolution <= plan.revolutions

  once_a_revolution(job, plan, station, 1)
  if plan.steps.first_where(step => step.print.station == station + 1) is some(step) {
    once_a_revolution(job, plan, station, step.print.revolution)
  } else if plan.steps.first_where(step => flashes_at(step, station + 1)) is some(step) {
    prove not has_flash(plan.steps, flash_revolution(step), station)
    once_a_revolution(job, plan, station, flash_revolution(step))
  }
}

// A flash at the very last stop leaves no room for another ink.
proof fn cooling_at_last_station(job: Job, plan: Plan) {
  require last_coats_are_valid(job, plan)
  claim flash_count_at(plan.steps, job.stations) <= plan.revolutions - Int(not ends_on_flash(plan))
  claim 0 <= tools_at(plan.steps, 1) <= 1

  one_tool_at(job, plan, 1)
  once_a_revolution(job, plan, job.stations, plan.revolutions)

  // A later ink would have to be printed after the last stop.
  if plan.steps.find_where(
    step => flashes_at(step, job.stations) and flash_revolution(step) == plan.revolutions
  ) is some(at) {
    prove at == plan.steps.size - 1 by {
      prove if at + 1 < plan.steps.size {
        is_before(plan.steps[at].flash else plan.steps[at].print, plan.steps[at + 1].print)
      }
    }
  }
}

proof fn last_ink_is_finisher(job: Job, plan: Plan) {
  require last_coats_are_valid(job, plan)
  claim if ends_on_flash(plan) { can_end_on_flash(job) }

  pigeonhole_in_range(plan.steps, step => step.ink, 0, job.inks.size)
}

proof fn totals_up_to(job: Job, plan: Plan, last: Int) {
  require last_coats_are_valid(job, plan), plan.revolutions >= 1, last >= 0

  spec dryers = dryers_up_to(plan.steps, last)
  claim 0 <= dryers <= flashes_up_to(plan.steps, last) <= plan.revolutions * dryers
  claim screens_up_to(plan.steps, last) + dryers <= last

  if last > 0 {
    totals_up_to(job, plan, last - 1)
    one_more_station(plan.steps, last)
    one_tool_at(job, plan, last)
    once_a_revolution(job, plan, last, 1)
  }
}

// Each dryer up to `last` flashes at most once less than there are revolutions, or once more than
// that if the next station is empty.
proof fn cooling_up_to(job: Job, plan: Plan, last: Int) {
  require last_coats_are_valid(job, plan), 0 <= last < job.stations

  spec next_tools = screens_up_to(plan.steps, last + 1)
    + dryers_up_to(plan.steps, last + 1)
    - tools_at(plan.steps, 1)
  claim flashes_up_to(plan.steps, last)
    <= (plan.revolutions - 1) * dryers_up_to(plan.steps, last) + last - next_tools

  one_more_station(plan.steps, last + 1)
  if last > 0 {
    cooling_up_to(job, plan, last - 1)
    one_more_station(plan.steps, last)
    one_tool_at(job, plan, last + 1)
    cooling_at(job, plan, last)
  }
}

// If a screen stands right after the only dryer, that has to sit out a pass, unless the job starts
// at that screen and ends on a flash.
pub proof fn only_dryer_idles(job: Job, plan: Plan, dryer: Int, hot: Size) {
  require last_coats_are_valid(job, plan), hot < plan.steps.size
  require 1 <= dryer <= job.stations, every station in plan.dryer_stations { station == dryer }
  require plan.steps[hot].print.station == if dryer == job.stations { 1 } else { dryer + 1 }
  claim job.flash_count() + Int(hot > 0 or not ends_on_flash(plan)) <= plan.revolutions

  flashes_match_inks(job, plan, job.inks.size)
  prove flash_count_at(plan.steps, dryer) == job.flash_count()
  spec revolution = plan.steps[hot].print.revolution
  if dryer < job.stations {
    once_a_revolution(job, plan, dryer, revolution)
  } else if revolution > 1 {
    // The dryer sits out the pass just before this screen prints.
    prove not has_flash(plan.steps, revolution - 1, dryer)
  } else {
    // The screen prints at the very first stop, so its ink is the first.
    prove if hot > 0 {
      is_before(plan.steps[0].flash else plan.steps[0].print, plan.steps[hot].print)
    }

    cooling_at_last_station(job, plan)
  }
}
