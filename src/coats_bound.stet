// Proves that no valid plan spends less on its undercoats than coats.stet and one_dryer.stet do.
// None of this runs.
//
// From an ink's first coat to its last, the shirt goes around a whole number of times. Cutting
// those revolutions out leaves a valid plan for just the last coats, to which lower_bound.stet
// applies.
import ./coats { is_shifted }
import ./ink_order { is_flashed_finisher, is_print_order, undercoats_are_counted }
import ./job { Job, extra_coats, has_flashed_coat, undercoats_of }
import ./lower_bound
import ./one_dryer { can_be_quick, fewest_coats, is_quick, revolutions_for }
import ./plan {
  Plan, Step, Stop, coats_in_turn, has_its_undercoats, has_one_layout, is_before, is_done_by,
  is_on_trip, is_valid, last_coats_are_valid, must_follow, neighbors_suffice, print_order,
  stays_on_press,
}

// The revolutions from an ink's first coat to its last.
spec fn span(step: Step) -> Int { max(0, step.print.revolution - step.print_of(0).revolution) }

spec fn spans_before(steps: [Step], end: Int) -> Int {
  require 0 <= end <= steps.size
  claim result >= 0

  if end == 0 { 0 } else { spans_before(steps, end - 1) + span(steps[end - 1]) }
}

spec fn earlier_by(stop: Stop, cut: Int) -> Stop {
  if 0 <= cut < stop.revolution {
    Stop { revolution: stop.revolution - cut, station: stop.station }
  } else {
    stop
  }
}

spec fn last_coat(step: Step, cut: Int) -> Step {
  Step {
    ink: step.ink,
    print: earlier_by(step.print, cut),
    flash: if step.flash is some(flash) { earlier_by(flash, cut) } else { none },
  }
}

spec fn last_coats(steps: [Step], end: Int) -> [Step] {
  require 0 <= end <= steps.size
  claim result.size == end
  claim every at in 0..end {
    result[at] == last_coat(steps[at], spans_before(steps, at + 1))
  }

  if end == 0 { return [] }
  last_coats(steps, end - 1) + [last_coat(steps[end - 1], spans_before(steps, end))]
}

pub spec fn without_undercoats(plan: Plan) -> Plan {
  opaque

  cut = spans_before(plan.steps, plan.steps.size)
  Plan {
    revolutions: if cut < plan.revolutions { plan.revolutions - cut } else { 0 },
    dryer_stations: plan.dryer_stations,
    steps: last_coats(plan.steps, plan.steps.size),
  }
}

spec fn is_cut_from(single: Plan, plan: Plan) -> Bool {
  single.steps.size == plan.steps.size
    and single.dryer_stations == plan.dryer_stations
    and single.revolutions == plan.revolutions - spans_before(plan.steps, plan.steps.size)
    and every at in 0..plan.steps.size {
      single.steps[at].ink == plan.steps[at].ink
        and single.steps[at].print.revolution >= 1
        and is_shifted(single.steps[at], plan.steps[at], spans_before(plan.steps, at + 1))
    }
}

// Each coat is at least `lap` revolutions after the one before it.
proof fn span_covers(step: Step, lap: Int, coat: Size) {
  require coat <= step.undercoats.size, 1 <= lap <= 2
  require every at in 0..step.undercoats.size {
    step.print_of(at).revolution + lap <= step.print_of(at + 1).revolution
  }

  claim step.print_of(0).revolution + lap * coat <= step.print_of(coat).revolution

  if coat > 0 { span_covers(step, lap, coat - 1) }
}

proof fn span_of(job: Job, plan: Plan, at: Size) {
  require is_valid(job, plan), at < plan.steps.size

  spec step = plan.steps[at]
  claim span(step) == step.print.revolution - step.print_of(0).revolution
  claim span(step) >= undercoats_of(job, step.ink)
  claim step.print_of(0).revolution >= 1 and step.print_of(0).station == step.print.station

  span_covers(step, 1, step.undercoats.size)
}

// No more revolutions are cut after an ink than the shirt has left.
proof fn rest_fits(job: Job, plan: Plan, at: Size) {
  require is_valid(job, plan), at < plan.steps.size
  decreases plan.steps.size - at
  claim (plan.steps[at].flash else plan.steps[at].print).revolution
      - spans_before(plan.steps, at + 1)
    <= plan.revolutions - spans_before(plan.steps, plan.steps.size)

  if at + 1 < plan.steps.size { rest_fits(job, plan, at + 1) }
}

proof fn undercoats_are_cut(job: Job, plan: Plan) {
  require is_valid(job, plan)
  claim is_cut_from(without_undercoats(plan), plan)

  // No more revolutions are cut before a print than the shirt has been through.
  prove every at in 0..plan.steps.size {
    spans_before(plan.steps, at + 1) < plan.steps[at].print.revolution
  }
}

proof fn cut_plan_is_valid(job: Job, plan: Plan, single: Plan) {
  require is_valid(job, plan), is_cut_from(single, plan)
  claim last_coats_are_valid(job, single)
  claim print_order(single) == print_order(plan)

  prove every at, step in single.steps {
    (step.flash else step.print).revolution <= single.revolutions
  } by {
    rest_fits(job, plan, at)
  }

  prove every at in 1..single.steps.size {
    is_done_by(job, single.steps[at - 1], single.steps[at].print)
  }

  prove has_one_layout(job, single)

  neighbors_suffice(job, single)
}

// The spans cover every undercoat, and whatever else the ink at `slow` takes.
proof fn spans_cover(job: Job, plan: Plan, slow: Size, end: Int) {
  require is_valid(job, plan), slow < plan.steps.size, 0 <= end <= plan.steps.size

  spec spare = span(plan.steps[slow]) - undercoats_of(job, plan.steps[slow].ink)
  claim spans_before(plan.steps, end)
    >= plan.steps[..end].sum(step => undercoats_of(job, step.ink))
      + if slow < end { spare } else { 0 }

  if end > 0 {
    spans_cover(job, plan, slow, end - 1)
    span_of(job, plan, end - 1)
  }
}

proof fn all_spans_cover(job: Job, plan: Plan, slow: Size) {
  require is_valid(job, plan), slow < plan.steps.size
  claim spans_before(plan.steps, plan.steps.size)
    >= extra_coats(job) + span(plan.steps[slow]) - undercoats_of(job, plan.steps[slow].ink)

  spans_cover(job, plan, slow, plan.steps.size)
  undercoats_are_counted(job, print_order(plan), job.inks.size)
}

// Every undercoat takes a revolution, on top of a plan for the last coats.
pub proof fn undercoats_take_revolutions(job: Job, plan: Plan) {
  require is_valid(job, plan)

  spec single = without_undercoats(plan)
  claim last_coats_are_valid(job, single)
  claim print_order(single) == print_order(plan) and single.dryer_stations == plan.dryer_stations
  claim 1 <= single.revolutions <= plan.revolutions - extra_coats(job)

  undercoats_are_cut(job, plan)
  cut_plan_is_valid(job, plan, single)
  all_spans_cover(job, plan, 0)
  span_of(job, plan, 0)
}

// The screens take a station each, and leave the dryer's free.
proof fn screens_and_dryer(job: Job, plan: Plan, dryer: Int) {
  require last_coats_are_valid(job, plan), plan.dryer_stations.has(dryer)
  claim job.stations > job.inks.size
  claim if job.stations == job.inks.size + 1 {
    every station in 1..job.stations + 1 {
      station == dryer or any step in plan.steps { step.print.station == station }
    }
  }

  pigeonhole_in_range(
    plan.steps,
    step => step.print.station - Int(step.print.station > dryer),
    1,
    job.stations,
  )
}

proof fn no_room_for_another(job: Job, plan: Plan, dryer: Int) {
  require has_one_layout(job, plan)
  require every station in 1..job.stations + 1 {
    station == dryer or any step in plan.steps { step.print.station == station }
  }

  claim every station in plan.dryer_stations { station == dryer } by {
    prove 1 <= station <= job.stations and plan.dryer_stations.has(station)
  }
}

pub proof fn valid_plan_has_room(job: Job, plan: Plan) {
  require is_valid(job, plan)
  claim job.stations >= job.inks.size
  claim if has_flashed_coat(job) {
    plan.dryer_stations.size > 0 and job.dryers > 0 and job.stations > job.inks.size
  }

  pigeonhole_in_range(plan.steps, step => step.print.station, 1, job.stations + 1)
  pigeonhole_in_range(plan.steps, step => step.ink, 0, job.inks.size)
  if plan.steps.first_where(step => step.flash is not none or step.undercoats.size > 0)
      is some(step) {
    prove plan.dryer_stations.has((step.flash else step.undercoats[0].flash).station)
    screens_and_dryer(job, plan, plan.dryer_stations[0])
  }
}

// A screen right after the only dryer takes two revolutions for each undercoat.
proof fn hot_screen_waits(job: Job, plan: Plan, dryer: Int, hot: Size) {
  require is_valid(job, plan), hot < plan.steps.size
  require 1 <= dryer <= job.stations, every station in plan.dryer_stations { station == dryer }
  require plan.steps[hot].print.station == if dryer == job.stations { 1 } else { dryer + 1 }

  spec step = plan.steps[hot]
  claim job.flash_count()
      + extra_coats(job)
      + undercoats_of(job, step.ink)
      + Int(hot > 0 or not lower_bound.ends_on_flash(plan))
    <= plan.revolutions

  span_covers(step, 2, step.undercoats.size)
  all_spans_cover(job, plan, hot)

  spec single = without_undercoats(plan)
  undercoats_are_cut(job, plan)
  cut_plan_is_valid(job, plan, single)
  lower_bound.only_dryer_idles(job, single, dryer, hot)
}

pub proof fn one_dryer_count_holds(job: Job, plan: Plan) {
  require is_valid(job, plan), job.has_extra_coats()
  claim is_print_order(job, print_order(plan))
  claim revolutions_for(job, print_order(plan)) + extra_coats(job) <= plan.revolutions

  valid_plan_has_room(job, plan)
  if job.stations > job.inks.size + 1 {
    undercoats_take_revolutions(job, plan)
  } else {
    spec dryer = plan.dryer_stations[0]
    spec next = if dryer == job.stations { 1 } else { dryer + 1 }
    screens_and_dryer(job, plan, dryer)
    no_room_for_another(job, plan, dryer)
    if plan.steps.find_where(step => step.print.station == next) is some(hot) {
      hot_screen_waits(job, plan, dryer, hot)
    }
  }
}

// Nothing goes before an order's first ink, or after its last.
pub proof fn quick_order_has_its_ends(job: Job, order: [Size]) {
  require is_print_order(job, order), is_quick(job, order)
  claim can_be_quick(job)

  pigeonhole_in_range(order, ink => ink, 0, job.inks.size)
  prove job.inks[order[0]].after.is_empty() by {
    prove if job.inks[order[0]].after.size > 0 {
      must_follow(job, order[0], job.inks[order[0]].after[0])
    }
  }
}
