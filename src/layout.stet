// Places the screens and dryers so that a job prints within its budget.
//
// The dryers cut the ring into bays: bay 0 comes before the first dryer, and bay N follows the Nth.
// The flashes cut the inks into runs, each of which ends with a flashed ink or the job's last one.
// A run's screens stand side by side, in the bay before the dryer that flashes it.
//
// The first station of a bay can't print right after a flash. So it's either empty, or it belongs
// to the bay's lead: a run that the shirt reaches when the dryer before it is idle.
import ./budget { Budget }
import ./job { Job }
import ./plan { Plan, Step, Stop }

// `pass` is the number of times that the shirt has passed a dryer before it reaches these inks.
type Run { inks: List<Size>, pass: Size }

// These are indexes of runs.
type Bay { lead: Size? = none, others: List<Size> = [] }

type Ring { dryers: Size, ends_on_flash: Bool }

// `budget` has to be the cheapest one for this order. With more dryers than it needs, a job may
// have too few runs to lead the bays.
pub fn arrange(job: Job, order: [Size], budget: Budget) -> Plan {
  ring = Ring { dryers: budget.dryers, ends_on_flash: job.ends_on_flash(order) }
  var runs = split_into_runs(job, order)
  bays = assign_bays(edit runs, ring, budget.idle_passes)
  (first_stations, dryer_stations) = number_stations(bays, runs)

  var steps = List<Step>()
  for index, run in runs {
    for offset, ink in run.inks {
      print = Stop {
        revolution: ring.print_revolution(run.pass),
        station: first_stations[index] + offset,
      }

      var step = Step { ink, print }
      if job.inks[ink].needs_flash {
        step.flash = Stop {
          revolution: run.pass / ring.dryers + 1,
          station: dryer_stations[run.pass % ring.dryers],
        }
      }

      steps.push(step)
    }
  }

  Plan { revolutions: budget.revolutions, dryer_stations, steps }
}

fn split_into_runs(job: Job, order: [Size]) -> List<Run> {
  var runs = List<Run>(), start = 0
  for at, ink in order {
    if job.inks[ink].needs_flash or at == order.size - 1 {
      runs.push(Run { inks: copy order[start..at + 1], pass: 0 })
      start = at + 1
    }
  }

  runs
}

// Gives each run its pass and its bay. Until the idle passes are spent, a run skips a dryer
// whenever that makes it the lead of a bay that has none.
fn assign_bays(edit runs: List<Run>, ring: Ring, idle_passes: Size) -> List<Bay> {
  var bays = List.filled(ring.dryers + 1, Bay {}), idle_passes_left = idle_passes
  bays[0].lead = 0
  for index in 1..runs.size {
    var pass = runs[index - 1].pass + 1
    if idle_passes_left > 0 and bays[ring.bay(pass + 1)].lead is none {
      idle_passes_left -= 1
      pass += 1
      bays[ring.bay(pass)].lead = index
    } else {
      bays[ring.bay(pass)].others.push(index)
    }

    runs[index].pass = pass
  }

  bays
}

// Returns the station of each run's first screen, and the station of each dryer.
fn number_stations(bays: [Bay], runs: [Run]) -> (List<Int>, List<Int>) {
  var first_stations = List.filled(runs.size, 0), dryer_stations = List<Int>(), station = 1
  for number, bay in bays {
    if number > 0 {
      dryer_stations.push(station)
      station += 1
    }

    if bay.lead is some(lead) {
      first_stations[lead] = station
      station += runs[lead].inks.size
    } else if not bay.others.is_empty() {
      station += 1  // The cooling gap.
    }

    for run in bay.others {
      first_stations[run] = station
      station += runs[run].inks.size
    }
  }

  (first_stations, dryer_stations)
}

// Between the last dryer and the first, a run could stand at either end of the station numbers. If
// the job ends on a flash, it goes in bay 0, where the first run's idle screens cool the shirt. If
// not, it goes in the last bay, so that the job's last inks don't start another revolution.
fn Ring.is_in_last_bay(self, pass: Size) -> Bool {
  pass > 0 and pass % @dryers == 0 and not @ends_on_flash
}

fn Ring.bay(self, pass: Size) -> Size {
  if @is_in_last_bay(pass) { @dryers } else { pass % @dryers }
}

fn Ring.print_revolution(self, pass: Size) -> Int {
  if pass == 0 { return 1 }  // A job with no dryers has only this pass.
  if @is_in_last_bay(pass) { pass / @dryers } else { pass / @dryers + 1 }
}
