// Proves that a plan still keeps the rules when its undercoats are added. None of this runs.
part of coats

// The revolutions that this ink's undercoats take.
spec fn delay_of(job: Job, single: Plan, step: Step) -> Int {
  undercoats_of(job, step.ink) + waits_of(job, single, step)
}

spec fn delay_before(job: Job, single: Plan, end: Int) -> Int {
  require 0 <= end <= single.steps.size
  claim 0 <= result <= 16 * end

  if end == 0 { return 0 }
  delay_before(job, single, end - 1) + delay_of(job, single, single.steps[end - 1])
}

spec fn can_be_coated(job: Job, single: Plan, step: Step) -> Bool {
  step.ink < job.inks.size
    and (single.dryer_stations.size > 0 or job.inks[step.ink].coats == 1)
    and is_rising(single.dryer_stations)
    and (every station in single.dryer_stations {
      1 <= station <= job.stations and station != step.print.station
    })
    and 1 <= step.print.station <= job.stations
    and 1 <= step.print.revolution <= 1 << 58
    and if step.flash is some(flash) { 1 <= flash.revolution <= 1 << 58 }
}

// Whether these undercoats start in this revolution, and leave the shirt ready for a coat at
// `next`.
spec fn lead_up_to(
  job: Job,
  single: Plan,
  undercoats: [Undercoat],
  start: Int,
  next: Stop,
) -> Bool {
  (if undercoats.is_empty() { next } else { undercoats[0].print }).revolution == start
    and every at, coat in undercoats {
      coat.print.station == next.station
        and start <= coat.print.revolution
        and coat.flash.revolution <= next.revolution
        and is_before(coat.print, coat.flash)
        and single.dryer_stations.has(coat.flash.station)
        and passes_no_dryer(single.dryer_stations, coat.print, coat.flash)
        and has_cooled(
          job,
          coat.flash,
          if at + 1 < undercoats.size { undercoats[at + 1].print } else { next },
        )
    }
}

// Whether `coated` is this step with its undercoats, begun `delay` revolutions later.
spec fn is_coated(job: Job, single: Plan, step: Step, delay: Int, coated: Step) -> Bool {
  coated.ink == step.ink
    and coated.undercoats.size == undercoats_of(job, step.ink)
    and lead_up_to(job, single, coated.undercoats, step.print.revolution + delay, coated.print)
    and is_shifted(step, coated, delay + delay_of(job, single, step))
}

// Whether the last coat of `later` is that of `step`, this many revolutions on.
pub spec fn is_shifted(step: Step, later: Step, revolutions: Int) -> Bool {
  later.print.station == step.print.station
    and later.print.revolution == step.print.revolution + revolutions
    and (later.flash is none) == (step.flash is none)
    and if step.flash is some(was) and later.flash is some(flash) {
      flash.station == was.station and flash.revolution == was.revolution + revolutions
    }
}

spec fn is_coated_plan(job: Job, single: Plan, plan: Plan) -> Bool {
  plan.steps.size == single.steps.size
    and plan.dryer_stations == single.dryer_stations
    and plan.revolutions == single.revolutions + delay_before(job, single, single.steps.size)
    and every at in 0..plan.steps.size {
      is_coated(job, single, single.steps[at], delay_before(job, single, at), plan.steps[at])
    }
}

proof fn delays_grow(job: Job, single: Plan, from: Int, to: Int) {
  require 0 <= from <= to <= single.steps.size
  claim delay_before(job, single, from) <= delay_before(job, single, to)
}

proof fn coated_step_is_valid(job: Job, single: Plan, plan: Plan, at: Size) {
  require last_coats_are_valid(job, single), flashes_at_once(single)
  require is_coated_plan(job, single, plan), at < plan.steps.size

  spec step = plan.steps[at]
  claim has_its_undercoats(job, plan, step)
  claim is_flashed_at_once(plan.dryer_stations, step)
  claim 1 <= step.print.revolution <= plan.revolutions
  claim if step.flash is some(flash) {
    is_before(step.print, flash) and flash.revolution <= plan.revolutions
  }

  claim if at > 0 { is_done_by(job, plan.steps[at - 1], step.print_of(0)) }
  claim if at > 0 { is_done_by(job, plan.steps[at - 1], step.print) }

  delays_grow(job, single, at + 1, plan.steps.size)
  prove is_coated(job, single, single.steps[at], delay_before(job, single, at), step)
}

proof fn coated_plan_is_valid(job: Job, single: Plan, plan: Plan) {
  require last_coats_are_valid(job, single), flashes_at_once(single)
  require is_coated_plan(job, single, plan)
  claim is_valid(job, plan)
  claim flashes_at_once(plan)
  claim print_order(plan) == print_order(single)

  prove every at, step in plan.steps {
    has_its_undercoats(job, plan, step)
      and is_flashed_at_once(plan.dryer_stations, step)
      and 1 <= step.print.revolution <= plan.revolutions
      and (if step.flash is some(flash) {
        is_before(step.print, flash) and flash.revolution <= plan.revolutions
      })
      and if at > 0 {
        is_done_by(job, plan.steps[at - 1], step.print_of(0))
          and is_done_by(job, plan.steps[at - 1], step.print)
      }
  } by {
    coated_step_is_valid(job, single, plan, at)
  }

  prove has_one_layout(job, plan)

  neighbors_suffice(job, plan)
}

proof fn delays_add_up(job: Job, single: Plan) {
  require last_coats_are_valid(job, single)
  claim delay_before(job, single, single.steps.size) == extra_coats(job) + waits(job, single)

  prove every end in 0..single.steps.size + 1 {
    delay_before(job, single, end)
      == single.steps[..end].sum(step => undercoats_of(job, step.ink))
        + single.steps[..end].sum(step => waits_of(job, single, step))
  }

  undercoats_are_counted(job, print_order(single), job.inks.size)
}
