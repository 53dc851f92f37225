// A plan, and the rules that it has to keep. The spec functions are the rules as the proofs know
// them, and `passes_check` tests them in linear time.
import ./job { Job }

part plan_proof

// One stop on a shirt's trip. Revolutions and stations are numbered from 1.
pub data Stop { revolution: Int, station: Int }

pub fn Stop.later_by(self, revolutions: Int) -> Stop {
  Stop { ..self, revolution: @revolution + revolutions }
}

// A coat that another of the same ink goes on top of, and so has to be flashed.
pub data Undercoat { print: Stop, flash: Stop }

// Where one ink goes down: first any undercoats, in turn, and then its last coat, at `print` and
// `flash`. Its screen stays at `print.station`.
pub data Step { ink: Size, undercoats: List<Undercoat> = [], print: Stop, flash: Stop? = none }

// Where a coat is printed. They're counted from 0.
pub fn Step.print_of(self, coat: Size) -> Stop {
  if coat < @undercoats.size { @undercoats[coat].print } else { @print }
}

// The steps are in the order that a shirt meets them. A station that no step names for a revolution
// is idle in it.
pub data Plan { revolutions: Int, dryer_stations: List<Int>, steps: List<Step> }

pub spec fn print_order(plan: Plan) -> [Size] { plan.steps.map(step => step.ink) }

pub spec fn is_valid(job: Job, plan: Plan) -> Bool {
  last_coats_are_valid(job, plan) and undercoats_are_valid(job, plan)
}

// These are all the rules for a job that has one coat of each ink.
pub spec fn last_coats_are_valid(job: Job, plan: Plan) -> Bool {
  prints_each_ink_once(job, plan.steps)
    and keeps_ink_order(job, plan.steps)
    and flashes_as_required(job, plan.steps)
    and moves_forward(plan.steps)
    and cools_after_flashes(job, plan.steps)
    and stays_on_press(job, plan)
    and has_one_layout(job, plan)
}

pub spec fn prints_each_ink_once(job: Job, steps: [Step]) -> Bool {
  steps.size == job.inks.size
    and (every step in steps { step.ink < job.inks.size })
    and steps.all_distinct(step => step.ink)
}

pub spec fn must_follow(job: Job, later: Int, earlier: Int) -> Bool {
  0 <= later < job.inks.size and any ink in job.inks[later].after { ink == earlier }
}

pub spec fn keeps_ink_order(job: Job, steps: [Step]) -> Bool {
  every i in 0..steps.size {
    every j in 0..steps.size {
      if must_follow(job, steps[j].ink, steps[i].ink) { i < j }
    }
  }
}

pub spec fn flashes_as_required(job: Job, steps: [Step]) -> Bool {
  every step in steps {
    step.ink < job.inks.size and (step.flash is not none) == job.inks[step.ink].needs_flash
  }
}

pub spec fn is_before(a: Stop, b: Stop) -> Bool {
  a.revolution < b.revolution or (a.revolution == b.revolution and a.station < b.station)
}

// Each ink is printed, and then flashed if it's to be, before any later ink is printed.
pub spec fn moves_forward(steps: [Step]) -> Bool {
  (every step in steps {
    if step.flash is some(flash) { is_before(step.print, flash) }
  })
    and every j in 0..steps.size {
      every i in 0..j {
        is_before(steps[i].flash else steps[i].print, steps[j].print)
      }
    }
}

pub spec fn is_right_after(job: Job, a: Stop, b: Stop) -> Bool {
  if a.station == job.stations {
    b.revolution == a.revolution + 1 and b.station == 1
  } else {
    b.revolution == a.revolution and b.station == a.station + 1
  }
}

pub spec fn cools_after_flashes(job: Job, steps: [Step]) -> Bool {
  every heated in steps {
    every printed in steps {
      if heated.flash is some(flash) { not is_right_after(job, flash, printed.print) }
    }
  }
}

pub spec fn is_on_trip(job: Job, plan: Plan, stop: Stop) -> Bool {
  1 <= stop.revolution <= plan.revolutions and 1 <= stop.station <= job.stations
}

pub spec fn stays_on_press(job: Job, plan: Plan) -> Bool {
  every step in plan.steps {
    is_on_trip(job, plan, step.print)
      and if step.flash is some(flash) { is_on_trip(job, plan, flash) }
  }
}

// Every flash is at a dryer, and no screen shares its station.
pub spec fn has_one_layout(job: Job, plan: Plan) -> Bool {
  plan.dryer_stations.size <= job.dryers
    and (every station in plan.dryer_stations { 1 <= station <= job.stations })
    and plan.steps.all_distinct(step => step.print.station)
    and every step in plan.steps {
      not plan.dryer_stations.has(step.print.station)
        and if step.flash is some(flash) { plan.dryer_stations.has(flash.station) }
    }
}

pub spec fn undercoats_are_valid(job: Job, plan: Plan) -> Bool {
  (every step in plan.steps { has_its_undercoats(job, plan, step) })
    and every at in 1..plan.steps.size {
      is_done_by(job, plan.steps[at - 1], plan.steps[at].print_of(0))
    }
}

// The ink has as many coats as the job asks for, all from one screen. Each undercoat is flashed at
// a dryer, and has cooled before the next coat lands on it.
pub spec fn has_its_undercoats(job: Job, plan: Plan, step: Step) -> Bool {
  step.ink < job.inks.size
    and step.undercoats.size + 1 == job.inks[step.ink].coats
    and every at, coat in step.undercoats {
      coat.print.station == step.print.station
        and is_on_trip(job, plan, coat.print)
        and is_on_trip(job, plan, coat.flash)
        and plan.dryer_stations.has(coat.flash.station)
        and is_before(coat.print, coat.flash)
        and has_cooled(job, coat.flash, step.print_of(at + 1))
    }
}

pub spec fn has_cooled(job: Job, flash: Stop, stop: Stop) -> Bool {
  is_before(flash, stop) and not is_right_after(job, flash, stop)
}

// Whether the ink's last coat is down by this stop, and has cooled if it's flashed.
pub spec fn is_done_by(job: Job, step: Step, stop: Stop) -> Bool {
  if step.flash is some(flash) { has_cooled(job, flash, stop) } else { is_before(step.print, stop) }
}

// No print of any coat, of any ink, comes at the stop right after any flash.
pub spec fn never_prints_hot(job: Job, plan: Plan) -> Bool {
  every heated in plan.steps {
    every printed in plan.steps {
      every coat in 0..printed.undercoats.size + 1 {
        print = printed.print_of(coat)
        (every under in heated.undercoats { not is_right_after(job, under.flash, print) })
          and if heated.flash is some(flash) { not is_right_after(job, flash, print) }
      }
    }
  }
}

// Every flash is at the first dryer that the shirt meets after the print. This is kept out of
// `is_valid`, so that the best plan is also compared with those that put a flash off.
pub spec fn flashes_at_once(plan: Plan) -> Bool {
  every step in plan.steps { is_flashed_at_once(plan.dryer_stations, step) }
}

pub spec fn is_flashed_at_once(dryer_stations: [Int], step: Step) -> Bool {
  (every coat in step.undercoats { passes_no_dryer(dryer_stations, coat.print, coat.flash) })
    and if step.flash is some(flash) { passes_no_dryer(dryer_stations, step.print, flash) }
}

pub spec fn passes_no_dryer(dryer_stations: [Int], print: Stop, flash: Stop) -> Bool {
  every station in dryer_stations {
    met_in = print.revolution + Int(station < print.station)
    flash.revolution < met_in or (flash.revolution == met_in and flash.station <= station)
  }
}

pub fn passes_check(job: Job, plan: Plan) -> Bool {
  claim result == is_valid(job, plan)

  check_inks(job, plan.steps)
    and check_stops(job, plan)
    and check_layout(job, plan)
    and check_undercoats(job, plan)
}

fn check_inks(job: Job, steps: [Step]) -> Bool {
  claim if result { prints_each_ink_once(job, steps) }
  claim if result { keeps_ink_order(job, steps) }
  claim if result { flashes_as_required(job, steps) }
  claim if prints_each_ink_once(job, steps)
      and keeps_ink_order(job, steps)
      and flashes_as_required(job, steps) {
    result
  }

  prove if prints_each_ink_once(job, steps) {
    every ink in 0..job.inks.size {
      any step in steps { step.ink == ink }
    }
  } by {
    pigeonhole_in_range(steps, step => step.ink, 0, job.inks.size)
  }

  var is_printed = List.filled(job.inks.size, false)
  for at, step in steps {
    invariant every ink in 0..job.inks.size {
      is_printed[ink] == any i in 0..at { steps[i].ink == ink }
    }

    invariant every j in 0..at {
      every earlier in job.inks[steps[j].ink].after {
        any i in 0..j { steps[i].ink == earlier }
      }
    }

    ink = job.inks.get(step.ink) else return false
    if is_printed[step.ink] or ink.after.any(earlier => not is_printed[earlier]) { return false }
    if (step.flash is not none) != ink.needs_flash { return false }
    is_printed[step.ink] = true
  }

  steps.size == job.inks.size
}

fn check_stops(job: Job, plan: Plan) -> Bool {
  claim if result { stays_on_press(job, plan) }
  claim if result { moves_forward(plan.steps) }
  claim if result { cools_after_flashes(job, plan.steps) }
  claim if stays_on_press(job, plan)
      and moves_forward(plan.steps)
      and cools_after_flashes(job, plan.steps) {
    result
  }

  for at, step in plan.steps {
    if not step.print.is_within(job, plan) { return false }
    if step.flash is some(flash) {
      if not flash.is_within(job, plan) or not step.print.precedes(flash) { return false }
    }

    if at > 0 and not plan.steps[at - 1].is_ready_by(step.print, job) { return false }
  }

  true
}

fn Stop.is_within(self, job: Job, plan: Plan) -> Bool {
  1 <= @revolution <= plan.revolutions and 1 <= @station <= job.stations
}

fn Stop.precedes(self, other: Stop) -> Bool {
  (@revolution, @station) < (other.revolution, other.station)
}

// Whether the shirt has finished this step, and cooled, when it reaches `stop`.
fn Step.is_ready_by(self, stop: Stop, job: Job) -> Bool {
  flash = @flash else return @print.precedes(stop)
  flash.cools_by(stop, job)
}

// Whether a shirt that's flashed here can be printed at `stop`.
pub fn Stop.cools_by(self, stop: Stop, job: Job) -> Bool {
  if not @precedes(stop) { return false }
  if @revolution == stop.revolution { return @station + 1 < stop.station }
  @revolution + 1 < stop.revolution or @station < job.stations or stop.station > 1
}

fn check_layout(job: Job, plan: Plan) -> Bool {
  claim result == has_one_layout(job, plan)

  dryers = Set.of(plan.dryer_stations)
  var screens = Set<Int>()
  for at, step in plan.steps {
    invariant every station: Int {
      screens.has(station) == any i in 0..at { plan.steps[i].print.station == station }
    }

    if screens.has(step.print.station) or dryers.has(step.print.station) { return false }
    if step.flash is some(flash) and not dryers.has(flash.station) { return false }
    screens.add(step.print.station)
  }

  plan.dryer_stations.size <= job.dryers
    and plan.dryer_stations.all(station => 1 <= station <= job.stations)
}

fn check_undercoats(job: Job, plan: Plan) -> Bool {
  proved require last_coats_are_valid(job, plan)
  claim result == undercoats_are_valid(job, plan)

  dryers = Set.of(plan.dryer_stations)
  for at, step in plan.steps {
    if step.undercoats.size + 1 != job.inks[step.ink].coats { return false }
    for number, coat in step.undercoats {
      if coat.print.station != step.print.station { return false }
      if not coat.print.is_within(job, plan) or not coat.flash.is_within(job, plan) { return false }
      if not dryers.has(coat.flash.station) or not coat.print.precedes(coat.flash) { return false }
      if not coat.flash.cools_by(step.print_of(number + 1), job) { return false }
    }

    if at > 0 and not plan.steps[at - 1].is_ready_by(step.print_of(0), job) { return false }
  }

  true
}
