import ./budget
import ./job { Ink }
import ./plan

// In `pattern`, F is an ink that needs flashing, and any other letter is one that doesn't.
fn job_of(stations: Int, dryers: Int, pattern: Str) -> Job {
  Job { stations, dryers, inks: pattern.bytes.map(c => Ink { name: "", needs_flash: c == 'F' }) }
}

fn arranged(job: Job) -> Plan {
  order = List.filled_by(job.inks.size, ink => Size(ink))
  cheapest = budget.cheapest(job, job.ends_on_flash(order)) else panic("the job fits")
  arrange(job, order, cheapest)
}

// Each step as revolution.station, with its flash after a +.
fn trip(job: Job) -> Text {
  arranged(job).steps
    .map(step => {
      flash = if step.flash is some(stop) { "+{stop.revolution}.{stop.station}" } else { "" }
      "{step.print.revolution}.{step.print.station}{flash}"
    })
    .join(" ")
}

test "a roomy press has a gap after each flash" {
  expect trip(job_of(3, 0, "www")) == "1.1 1.2 1.3"
  expect trip(job_of(12, 2, "FwFw")) == "1.1+1.2 1.4 1.5+1.6 1.8"
}

test "on a full press, an idle screen cools the shirt" {
  expect trip(job_of(3, 1, "Fw")) == "1.1+1.2 2.3"
  expect trip(job_of(3, 1, "FF")) == "1.1+1.3 2.2+2.3"
}

// Only the number of stretches, and not their lengths, decides where they go.
test "every press, from full to roomy, gets a valid plan that uses each of its dryers" {
  for flashes in 1..=24 {
    for pattern in ["F".repeat(flashes), "F".repeat(flashes) + "w", "wF".repeat(flashes) + "ww"] {
      for dryers in 1..=flashes {
        for gaps in 0..=dryers {
          job = job_of(pattern.size + dryers + gaps, dryers, pattern)
          found = arranged(job)
          expect plan.passes_check(job, found)
          expect Set.of(found.steps.filter_map(step => step.flash?.station))
            == Set.of(found.dryer_stations)
        }
      }
    }
  }
}
