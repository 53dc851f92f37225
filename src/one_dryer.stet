// Plans the last coats of a job that has extra coats, if a second dryer has no room or no use.
// coats.stet then adds the undercoats.
//
// The screens stand in print order, with the dryer among them. Each flash takes a revolution, and
// one more is needed unless the dryer is last and the job ends on a flash. On a full press, some
// screen has to stand right after the dryer, and each of its undercoats takes an extra revolution
// to cool. So that's a screen with the fewest coats. The order of the inks only matters in that one
// of those has to be first for the dryer to be last.
import ./coats { is_after_only_dryer, is_ready_for_undercoats, waits, waits_of }
import ./ink_order { flashes_are_counted, is_flashed_finisher, is_print_order }
import ./job { Job, undercoats_of }
import ./plan {
  Plan, Step, Stop, flashes_at_once, has_one_layout, is_done_by, last_coats_are_valid,
  neighbors_suffice, print_order, stays_on_press,
}

part one_dryer_proof

pub spec fn fewest_coats(job: Job) -> Int {
  claim every ink in job.inks { result <= ink.coats }
  claim any ink in job.inks { result == ink.coats }

  job.inks[job.inks.find_min_by(ink => ink.coats) else 0].coats
}

// Whether this order saves a revolution on a full press.
pub spec fn is_quick(job: Job, order: [Size]) -> Bool {
  require is_print_order(job, order)

  job.inks[order[0]].coats == fewest_coats(job) and job.inks[order[order.size - 1]].needs_flash
}

// Whether one ink can go first and another last, as in such an order.
pub spec fn can_be_quick(job: Job) -> Bool {
  any first, ink in job.inks {
    ink.coats == fewest_coats(job) and ink.after.is_empty() and any last in 0..job.inks.size {
      is_flashed_finisher(job, last) and (first != last or job.inks.size == 1)
    }
  }
}

// The count above, as proofs know it. It leaves out the one revolution that every undercoat takes.
pub spec fn revolutions_for(job: Job, order: [Size]) -> Int {
  require is_print_order(job, order)

  if job.stations > job.inks.size + 1 { return 1 }
  job.flash_count() + fewest_coats(job) - Int(is_quick(job, order))
}

// Whether this module plans the job: it has extra coats, and either flashes no last coat or fills
// the press. Any other job with extra coats has a dryer and a gap, or several dryers, in the plan
// for its last coats. There each undercoat takes just one revolution, wherever its screen stands.
pub fn suits(job: Job) -> Bool {
  job.has_extra_coats() and (job.flash_count() == 0 or job.stations == job.inks.size + 1)
}

// The usual order, unless another saves a revolution. That one starts with an ink that has the
// fewest coats, and ends on a flash.
pub fn best_order(job: Job, usual: [Size]) -> List<Size> {
  proved require is_print_order(job, usual)
  claim is_print_order(job, result)
  claim result == usual or (is_quick(job, result) and not is_quick(job, usual))
  claim is_quick(job, result) or not can_be_quick(job)
  claim never panics

  fewest = job.inks[usual[thinnest_in(job, usual)]].coats
  if job.ends_on_flash(usual) and job.inks[usual[0]].coats == fewest { return usual }

  last = ink_order.flashed_finisher(job) else return usual
  proof pigeonhole_in_range(usual, ink => ink, 0, job.inks.size)
  starters = usual.filter(ink => job.inks[ink].coats == fewest and job.inks[ink].after.is_empty())
  if starters.first_where(ink => ink != last) is some(first) {
    return ink_order.starting_with(job, ink_order.ending_with(job, usual, last), first)
  }

  // No ink but `last` can start, so another would have to finish.
  if starters.is_empty() { return usual }
  other = ink_order.flashed_finisher(job, other_than: last) else return usual
  ink_order.starting_with(job, ink_order.ending_with(job, usual, other), last)
}

pub fn arrange(job: Job, order: [Size]) -> Plan {
  proved require is_print_order(job, order) and suits(job)
  proved require job.dryers > 0 and job.stations > job.inks.size
  claim last_coats_are_valid(job, result) and is_ready_for_undercoats(result)
  claim result.revolutions + waits(job, result) == revolutions_for(job, order)
  claim print_order(result) == order and result.dryer_stations.size == 1
  claim never panics

  dryer = dryer_station(job, order)
  var steps = List<Step>(), flashes = 0
  for at, ink in order {
    invariant steps.size == at and flashes == flashes_before(job, order, at)
    invariant every i in 0..at { is_placed(job, order, dryer, i, steps[i]) }

    is_past_dryer = at + 1 >= dryer
    print = Stop { revolution: flashes + 1, station: at + 1 + Int(is_past_dryer) }
    flash = Stop { revolution: print.revolution + Int(is_past_dryer), station: dryer }
    needs_flash = job.inks[ink].needs_flash
    steps.push(Step { ink, print, flash: if needs_flash { flash } else { none } })
    flashes += Int(needs_flash)
  }

  ends_at_dryer = dryer > order.size and job.ends_on_flash(order)
  found = Plan { revolutions: flashes + Int(not ends_at_dryer), dryer_stations: [dryer], steps }
  proof arrangement_is_valid(job, order, dryer, found)
  proof arrangement_meets_count(job, order, dryer, found)
  found
}

// After the last screen, the dryer is followed by an empty station, or else by the first screen.
fn dryer_station(job: Job, order: [Size]) -> Int {
  proved require is_print_order(job, order)
  claim is_best_station(job, order, result)
  claim never panics

  thinnest = thinnest_in(job, order)
  if job.stations > order.size + 1 or thinnest == 0 { order.size + 1 } else { thinnest + 1 }
}

// The position of the first ink that has the fewest coats.
fn thinnest_in(job: Job, order: [Size]) -> Size {
  proved require is_print_order(job, order)
  claim result < order.size and job.inks[order[result]].coats == fewest_coats(job)
  claim result == 0 or job.inks[order[0]].coats > fewest_coats(job)
  claim never panics

  proof pigeonhole_in_range(order, ink => ink, 0, job.inks.size)
  order.find_min_by(ink => job.inks[ink].coats) else panic("a job has an ink")
}
