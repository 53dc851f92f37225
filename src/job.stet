// What the operator asks for. Other modules refer to an ink by its index in `Job.inks`.

pub type StationCount = Int where it >= 1
pub type DryerCount = Int where it >= 0
pub type CoatCount = Int where 1 <= it <= 9

pub data Ink {
  name: Text,
  coats: CoatCount = 1,
  needs_flash: Bool = false,  // Whether its last coat is flashed. The others always are.
  after: List<Size> = [],     // The inks that have to go down before this one.
  is_skipped: Bool = false,   // The planner never sees such an ink: skips.stet takes it out first.
}

pub fn Ink.needs_dryer(self) -> Bool { @needs_flash or @coats > 1 }

pub data Job { stations: StationCount, dryers: DryerCount, inks: List<Ink> }
  where inks.size > 0,
    every ink in inks {
      every earlier in ink.after { earlier < inks.size }
    }

pub fn Job.has_extra_coats(self) -> Bool { @inks.any(ink => ink.coats > 1) }

// The number of last coats that are flashed.
pub fn Job.flash_count(self) -> Size { @inks.count(ink => ink.needs_flash) }

// Whether the last ink of this print order needs flashing.
pub fn Job.ends_on_flash(self, order: [Size]) -> Bool {
  order.last() is some(last) and @inks[last].needs_flash
}

// Whether the job needs a dryer, as the proofs know it.
pub spec fn has_flashed_coat(job: Job) -> Bool {
  any ink in job.inks { ink.needs_flash or ink.coats > 1 }
}

// The coats that this ink has under its last one.
pub spec fn undercoats_of(job: Job, ink: Int) -> Int {
  if 0 <= ink < job.inks.size { job.inks[ink].coats - 1 } else { 0 }
}

pub spec fn extra_coats(job: Job) -> Int { job.inks.sum(ink => ink.coats - 1) }
