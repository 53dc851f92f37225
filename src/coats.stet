// Adds the undercoats to a plan that has one coat of each ink.
//
// Each undercoat sends the shirt right around to the same screen, and everything after it happens
// that much later. It takes one revolution, or two if the screen stands right after the press's
// only dryer, where the shirt comes back too hot.
import ./job { Job }
import ./plan { Plan, Step, Stop, Undercoat }

// The plan's dryers have to be in the order of their stations.
pub fn add_undercoats(job: Job, single: Plan) -> Plan {
  var steps = List<Step>(), delay = 0
  for step in single.steps {
    var undercoats = List<Undercoat>()
    for _ in 1..job.inks[step.ink].coats {
      print = step.print.later_by(delay)
      flash = next_dryer(single.dryer_stations, print)
      undercoats.push(Undercoat { print, flash })
      delay += if flash.cools_by(print.later_by(1), job) { 1 } else { 2 }
    }

    steps.push(Step {
      ink: step.ink,
      undercoats,
      print: step.print.later_by(delay),
      flash: step.flash?.later_by(delay),
    })
  }

  Plan { revolutions: single.revolutions + delay, dryer_stations: single.dryer_stations, steps }
}

// The first dryer that the shirt meets after this print.
fn next_dryer(dryer_stations: [Int], print: Stop) -> Stop {
  passed = dryer_stations.partition_point(station => station < print.station)
  if passed < dryer_stations.size {
    Stop { revolution: print.revolution, station: dryer_stations[passed] }
  } else {
    Stop { revolution: print.revolution + 1, station: dryer_stations[0] }
  }
}
