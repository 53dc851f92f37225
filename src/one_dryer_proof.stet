// Proves that the plan with one dryer keeps every rule, and meets its count. None of this runs.
part of one_dryer

spec fn flashes_before(job: Job, order: [Size], end: Int) -> Int {
  require 0 <= end <= order.size

  order[..end].count(ink => ink < job.inks.size and job.inks[ink].needs_flash)
}

spec fn is_best_station(job: Job, order: [Size], dryer: Int) -> Bool {
  require is_print_order(job, order)

  if job.stations > order.size + 1 or job.inks[order[0]].coats == fewest_coats(job) {
    dryer == order.size + 1
  } else {
    2 <= dryer <= order.size and job.inks[order[dryer - 1]].coats == fewest_coats(job)
  }
}

spec fn is_placed(job: Job, order: [Size], dryer: Int, at: Int, step: Step) -> Bool {
  require is_print_order(job, order), 0 <= at < order.size

  step.ink == order[at]
    and step.undercoats.is_empty()
    and step.print.revolution == flashes_before(job, order, at) + 1
    and step.print.station == at + 1 + Int(at + 1 >= dryer)
    and (step.flash is not none) == job.inks[order[at]].needs_flash
    and if step.flash is some(flash) {
      flash.station == dryer and flash.revolution == step.print.revolution + Int(at + 1 >= dryer)
    }
}

// All that `arrange` has worked out.
spec fn is_arranged(job: Job, order: [Size], dryer: Int, plan: Plan) -> Bool {
  is_print_order(job, order)
    and job.dryers > 0
    and job.stations > order.size
    and is_best_station(job, order, dryer)
    and plan.dryer_stations.size == 1
    and plan.dryer_stations[0] == dryer
    and plan.revolutions
      == flashes_before(job, order, order.size)
        + Int(dryer <= order.size or not job.inks[order[order.size - 1]].needs_flash)
    and plan.steps.size == order.size
    and every at in 0..order.size { is_placed(job, order, dryer, at, plan.steps[at]) }
}

proof fn arrangement_is_valid(job: Job, order: [Size], dryer: Int, plan: Plan) {
  require is_arranged(job, order, dryer, plan)
  claim last_coats_are_valid(job, plan)
  claim flashes_at_once(plan)
  claim print_order(plan) == order

  prove has_one_layout(job, plan)

  neighbors_suffice(job, plan)
}

proof fn arrangement_meets_count(job: Job, order: [Size], dryer: Int, plan: Plan) {
  require is_arranged(job, order, dryer, plan)
  require job.flash_count() == 0 or job.stations == job.inks.size + 1
  claim plan.revolutions + waits(job, plan) == revolutions_for(job, order)

  flashes_are_counted(job, order, job.inks.size)
  if job.stations == order.size + 1 {
    // Just one screen stands right after the dryer.
    spec hot = if dryer > order.size { 0 } else { dryer - 1 }
    sum_differs_at(plan.steps, hot, step => waits_of(job, plan, step), _ => 0)
  }
}
