// Finds the plan with the fewest revolutions, or the reason that there's none.
import ./budget
import ./coats
import ./coats_bound
import ./ink_order { is_print_order }
import ./job { Job, has_flashed_coat }
import ./layout
import ./lower_bound
import ./one_dryer
import ./plan {
  Plan, flashes_at_once, is_valid, last_coats_are_valid, never_prints_hot, passes_check,
  print_order, valid_plan_never_prints_hot,
}

pub data BestPlan {
  plan: Plan,
  is_reordered: Bool,  // Whether the inks left their usual order to save revolutions.
}

pub type Refusal =
  | circle(List<Size>)  // Each ink has to go down after the next, and the last after the first.
  | no_dryer
  | too_few_stations(needed: Int)

// Whether no valid plan takes fewer revolutions.
pub spec fn is_quickest(job: Job, plan: Plan) -> Bool {
  every other: Plan {
    if is_valid(job, other) { plan.revolutions <= other.revolutions }
  }
}

// Whether every valid plan that prints the inks in this order takes more revolutions.
pub spec fn beats_order(job: Job, plan: Plan, order: [Size]) -> Bool {
  every other: Plan {
    if is_valid(job, other) and print_order(other) == order { plan.revolutions < other.revolutions }
  }
}

// Whether no valid plan prints the same order as quickly with fewer dryers.
pub spec fn has_fewest_dryers(job: Job, plan: Plan) -> Bool {
  every other: Plan {
    if is_valid(job, other)
        and print_order(other) == print_order(plan)
        and other.revolutions == plan.revolutions {
      plan.dryer_stations.size <= other.dryer_stations.size
    }
  }
}

pub fn best_plan(job: Job) -> BestPlan {
  // The plan keeps the rules, and no other that keeps them is better.
  claim if succeeds { is_valid(job, result.plan) }
  claim if succeeds {
    never_prints_hot(job, result.plan) and flashes_at_once(result.plan)
  }

  claim if succeeds { is_quickest(job, result.plan) }
  claim if succeeds { has_fewest_dryers(job, result.plan) }

  // The inks only leave their usual order if that saves a revolution.
  claim if succeeds {
    ink_order.usual_order(job) returns usual
      and (print_order(result.plan) == usual or beats_order(job, result.plan, usual))
  }

  // The operator is told of a new order just if it saves one.
  claim if succeeds {
    ink_order.usual_order(job) returns usual
      and result.is_reordered == beats_order(job, result.plan, usual)
  }

  // A job is only refused if it has no plan, and the reason that's given is true.
  claim if fails {
    every other: Plan { not is_valid(job, other) }
  }

  claim if fails :circle(inks) { ink_order.is_circle(job, inks) }
  claim if fails :no_dryer { job.dryers == 0 and has_flashed_coat(job) }
  claim if fails :too_few_stations(needed) {
    job.stations < needed and needed == job.inks.size + Int(has_flashed_coat(job))
  }

  // Every job gets a plan or a refusal. The exception is a count that would take 2^63 orders to
  // overflow.
  claim never panics except [ink_order.count_followers]
  claim terminates

  prove every other: Plan {
    if is_valid(job, other) {
      job.stations >= job.inks.size
        and if has_flashed_coat(job) { job.dryers > 0 and job.stations > job.inks.size }
    }
  } by {
    coats_bound.valid_plan_has_room(job, other)
  }

  usual = ink_order.usual_order(job) catch e { fail Refusal.circle(e.inks) }
  needs_dryer = job.inks.any(ink => ink.needs_dryer())
  if needs_dryer and job.dryers == 0 { fail Refusal.no_dryer }

  needed = job.inks.size + Int(needs_dryer)
  if job.stations < needed { fail Refusal.too_few_stations(needed) }

  found = if one_dryer.suits(job) { with_one_dryer(job, usual) } else { on_budget(job, usual) }
  proof valid_plan_never_prints_hot(job, found)

  // This is proved to pass. It stays for builds that are made without the proofs.
  if not passes_check(job, found) { panic("the plan failed its check") }

  is_reordered = found.steps.map(step => step.ink) != usual
  BestPlan { plan: found, is_reordered }
}

// Whether `other` is no quicker than `plan`, and doesn't win a tie with it either.
spec fn is_no_better(other: Plan, plan: Plan, usual: [Size]) -> Bool {
  plan.revolutions < other.revolutions
    or (plan.revolutions == other.revolutions
      and (print_order(plan) == usual or print_order(other) != usual)
      and (print_order(other) != print_order(plan)
        or plan.dryer_stations.size <= other.dryer_stations.size))
}

fn with_one_dryer(job: Job, usual: [Size]) -> Plan {
  proved require is_print_order(job, usual) and one_dryer.suits(job)
  proved require job.dryers > 0 and job.stations > job.inks.size
  claim is_valid(job, result) and flashes_at_once(result)
  claim every other: Plan {
    if is_valid(job, other) { is_no_better(other, result, usual) }
  }

  order = one_dryer.best_order(job, usual)
  found = coats.add_undercoats(job, one_dryer.arrange(job, order))
  prove every other: Plan {
    if is_valid(job, other) { is_no_better(other, found, usual) }
  } by {
    coats_bound.valid_plan_has_room(job, other)
    coats_bound.one_dryer_count_holds(job, other)
    if one_dryer.is_quick(job, print_order(other)) {
      coats_bound.quick_order_has_its_ends(job, print_order(other))
    }
  }

  found
}

fn on_budget(job: Job, usual: [Size]) -> Plan {
  proved require is_print_order(job, usual) and not one_dryer.suits(job)
  proved require job.stations >= job.inks.size
  proved require job.flash_count() == 0 or (job.dryers > 0 and job.stations > job.inks.size)
  claim is_valid(job, result) and flashes_at_once(result)
  claim every other: Plan {
    if is_valid(job, other) { is_no_better(other, result, usual) }
  }

  single = best_last_coats(job, usual)
  prove every step in single.steps { coats.waits_of(job, single, step) == 0 }
  found = coats.add_undercoats(job, single)
  prove every other: Plan {
    if is_valid(job, other) { is_no_better(other, found, usual) }
  } by {
    coats_bound.undercoats_take_revolutions(job, other)
    prove is_no_better(coats_bound.without_undercoats(other), single, usual)
  }

  found
}

// The best plan for just the last coat of each ink.
fn best_last_coats(job: Job, usual: [Size]) -> Plan {
  proved require is_print_order(job, usual) and job.stations >= job.inks.size
  proved require job.flash_count() == 0 or (job.dryers > 0 and job.stations > job.inks.size)
  claim last_coats_are_valid(job, result) and coats.is_ready_for_undercoats(result)
  claim job.flash_count() == 0 or result.dryer_stations.size > 0
  claim if job.stations > job.inks.size + 1 {
    every step in result.steps { not coats.is_after_only_dryer(job, result, step) }
  }

  claim every other: Plan {
    if last_coats_are_valid(job, other) { is_no_better(other, result, usual) }
  }

  // Any valid plan meets the count that `budget.cheapest` minimizes.
  prove every other: Plan {
    if last_coats_are_valid(job, other) {
      dryers = lower_bound.dryers_used(job, other)
      dryers <= other.dryer_stations.size
        and budget.is_enough(job, lower_bound.ends_on_flash(other), other.revolutions, dryers)
        and budget.is_enough(job, ink_order.can_end_on_flash(job), other.revolutions, dryers)
    }
  } by {
    lower_bound.valid_plan_has_enough(job, other)
  }

  finisher = ink_order.flashed_finisher(job)
  best = budget.cheapest(job, finisher is not none) else panic("the job fits")

  // The usual order is only changed if that saves a revolution.
  var order = copy usual
  var chosen = budget.cheapest(job, job.ends_on_flash(order))
    else panic("whether a job fits doesn't depend on its order")
  if finisher is some(last) and best.revolutions < chosen.revolutions {
    order = ink_order.ending_with(job, order, last)
    chosen = best
  }

  found = layout.arrange(job, order, chosen)

  // The layout is proved to meet the count. The test stays for builds made without the proofs.
  if found.revolutions != best.revolutions {
    panic("the layout doesn't take the fewest revolutions")
  }

  found
}
