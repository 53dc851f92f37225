// Plans the last coats of a job that has extra coats, if a second dryer has no room or no use.
// coats.stet then adds the undercoats.
//
// The screens stand in print order, with the dryer among them. Each flash takes a revolution, and
// one more is needed unless the dryer is last and the job ends on a flash. On a full press, some
// screen has to stand right after the dryer, and each of its undercoats takes an extra revolution
// to cool. So that's a screen with the fewest coats. The order of the inks only matters in that one
// of those has to be first for the dryer to be last.
import ./ink_order
import ./job { Job }
import ./plan { Plan, Step, Stop }

// Other jobs have a dryer and a gap, or several dryers, in the plan for their last coats. There
// each undercoat takes just one revolution, wherever its screen stands.
pub fn suits(job: Job) -> Bool {
  job.has_extra_coats() and (job.flash_count() == 0 or job.stations == job.inks.size + 1)
}

// The listed order, unless another saves a revolution. That one starts with an ink that has the
// fewest coats, and ends on a flash.
pub fn best_order(job: Job, take listed: List<Size>) -> List<Size> {
  fewest = job.inks[listed[thinnest_in(job, listed)]].coats
  if job.ends_on_flash(listed) and job.inks[listed[0]].coats == fewest { return listed }

  last = ink_order.flashed_finisher(job) else return listed
  starters = listed.filter(ink => job.inks[ink].coats == fewest and job.inks[ink].after.is_empty())
  if starters.first_where(ink => ink != last) is some(first) {
    return ink_order.starting_with(job, ink_order.ending_with(job, listed, last), first)
  }

  // No ink but `last` can start, so another would have to finish.
  if starters.is_empty() { return listed }
  other = ink_order.flashed_finisher(job, other_than: last) else return listed
  ink_order.starting_with(job, ink_order.ending_with(job, listed, other), last)
}

pub fn arrange(job: Job, order: [Size]) -> Plan {
  dryer = dryer_station(job, order)
  var steps = List<Step>(), flashes = 0
  for at, ink in order {
    is_past_dryer = at + 1 >= dryer
    print = Stop { revolution: flashes + 1, station: at + 1 + Int(is_past_dryer) }
    flash = Stop { revolution: print.revolution + Int(is_past_dryer), station: dryer }
    needs_flash = job.inks[ink].needs_flash
    steps.push(Step { ink, print, flash: if needs_flash { flash } else { none } })
    flashes += Int(needs_flash)
  }

  ends_at_dryer = dryer > order.size and job.ends_on_flash(order)
  Plan { revolutions: flashes + Int(not ends_at_dryer), dryer_stations: [dryer], steps }
}

// After the last screen, the dryer is followed by an empty station, or else by the first screen.
fn dryer_station(job: Job, order: [Size]) -> Int {
  thinnest = thinnest_in(job, order)
  if job.stations > order.size + 1 or thinnest == 0 { order.size + 1 } else { thinnest + 1 }
}

// The position of the first ink that has the fewest coats.
fn thinnest_in(job: Job, order: [Size]) -> Size {
  order.find_min_by(ink => job.inks[ink].coats) else panic("a job has an ink")
}
