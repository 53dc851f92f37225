// Facts about the rules that several proofs need. None of this runs.
part of plan

// It's enough for each ink to wait for the one before it.
pub proof fn neighbors_suffice(job: Job, plan: Plan) {
  require stays_on_press(job, plan)
  require every step in plan.steps {
    if step.flash is some(flash) { is_before(step.print, flash) }
  }

  require every at in 1..plan.steps.size {
    is_done_by(job, plan.steps[at - 1], plan.steps[at].print)
  }

  claim moves_forward(plan.steps)
  claim cools_after_flashes(job, plan.steps)
}

// An ink's coats go down in turn, each after the one before it has been flashed and has cooled.
pub proof fn coats_in_turn(job: Job, plan: Plan, step: Step) {
  require has_its_undercoats(job, plan, step), is_on_trip(job, plan, step.print)
  claim every j in 0..step.undercoats.size + 1 {
    every i in 0..j { has_cooled(job, step.undercoats[i].flash, step.print_of(j)) }
  }

  claim every j in 0..step.undercoats.size + 1 {
    every i in 0..j { step.print_of(i).revolution < step.print_of(j).revolution }
  }
}

pub proof fn valid_plan_never_prints_hot(job: Job, plan: Plan) {
  require is_valid(job, plan)
  claim never_prints_hot(job, plan)

  prove every i in 0..plan.steps.size {
    every j in 0..plan.steps.size {
      every coat in 0..plan.steps[j].undercoats.size + 1 {
        print = plan.steps[j].print_of(coat)
        (every under in plan.steps[i].undercoats { not is_right_after(job, under.flash, print) })
          and if plan.steps[i].flash is some(flash) { not is_right_after(job, flash, print) }
      }
    }
  } by {
    is_never_hot(job, plan, i, j, coat)
  }
}

proof fn is_never_hot(job: Job, plan: Plan, i: Size, j: Size, coat: Size) {
  require is_valid(job, plan), i < plan.steps.size, j < plan.steps.size
  require coat <= plan.steps[j].undercoats.size

  spec heated = plan.steps[i]
  spec print = plan.steps[j].print_of(coat)
  claim every under in heated.undercoats { not is_right_after(job, under.flash, print) }
  claim if heated.flash is some(flash) { not is_right_after(job, flash, print) }

  coats_in_turn(job, plan, heated)
  coats_in_turn(job, plan, plan.steps[j])
  prove is_on_trip(job, plan, print)
  prove if i < j { is_done_by(job, heated, plan.steps[j].print_of(0)) } by {
    prove is_done_by(job, plan.steps[j - 1], plan.steps[j].print_of(0))
  }

  prove if j < i { is_before(plan.steps[j].print, heated.print_of(0)) } by {
    prove is_done_by(job, plan.steps[i - 1], heated.print_of(0))
  }
}
