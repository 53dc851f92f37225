// Places the screens and dryers so that a job prints within its budget.
//
// The dryers cut the ring into bays: bay 0 comes before the first dryer, and bay N follows the Nth.
// The flashes cut the inks into stretches, each of which ends with a flashed ink or the job's last
// one. A stretch's screens stand side by side, in the bay before the dryer that flashes it.
//
// The first station of a bay can't print right after a flash. So it's either empty, or it belongs
// to the bay's lead: a stretch that the shirt reaches when the dryer before it is idle.
import ./budget { Budget, is_cheapest, is_enough }
import ./coats { is_after_only_dryer, is_ready_for_undercoats }
import ./ink_order { flashes_are_counted, is_print_order }
import ./job { Job }
import ./plan {
  Plan, Step, Stop, cools_after_flashes, has_one_layout, last_coats_are_valid, flashes_at_once,
  moves_forward, neighbors_suffice, print_order, stays_on_press,
}

part layout_proof

// The part of a shirt's trip that goes through one bay.
type Leg { revolution: Int, bay: Size }

// Where an ink is printed. `offset` counts the screens before it, among its bay's lead or others.
type Place { leg: Leg, is_lead: Bool, offset: Size }

// The number of screens in the bay's lead, and in its other stretches.
type Bay { lead: Size = 0, others: Size = 0 }

type Ring { dryers: Size, ends_on_flash: Bool }

// `budget` has to be the cheapest one for this order. With more dryers than it needs, a job may
// have too few stretches to lead the bays.
pub fn arrange(job: Job, order: [Size], budget: Budget) -> Plan {
  proved require is_print_order(job, order)
  proved require is_cheapest(job, job.ends_on_flash(order), budget)
  claim last_coats_are_valid(job, result)
  claim is_ready_for_undercoats(result)
  claim if job.stations > job.inks.size + 1 {
    every step in result.steps { not is_after_only_dryer(job, result, step) }
  }

  claim result.revolutions == budget.revolutions and result.dryer_stations.size == budget.dryers
  claim print_order(result) == order
  claim never panics

  ring = Ring { dryers: budget.dryers, ends_on_flash: job.ends_on_flash(order) }
  flashes = order.map(ink => job.inks[ink].needs_flash)
  proof flashes_are_counted(job, order, job.inks.size)
  prove flashes_before(flashes, flashes.size) == job.flash_count()
  proof cheapest_is_short(job, ring.ends_on_flash, budget)
  proof cheapest_can_be_spent(job, flashes, ring, budget)
  (places, bays) = assign_bays(flashes, ring, budget.idle_passes)
  proof ends_within_budget(job, flashes, ring, budget, places[places.size - 1].leg)
  dryer_stations = number_dryers(bays, ring.dryers)

  var steps = List<Step>()
  for at, place in places {
    invariant steps.size == at
    invariant every i in 0..at {
      steps[i].ink == order[i] and is_at(steps[i], places[i], flashes[i], bays, dryer_stations)
    }

    steps.push(Step {
      ink: order[at],
      print: place.print_stop(bays, dryer_stations),
      flash: if flashes[at] { place.leg.flash_stop(dryer_stations) } else { none },
    })
  }

  found = Plan { revolutions: budget.revolutions, dryer_stations, steps }
  proof layout_keeps_rules(job, found, flashes, ring, places, bays)
  proof flashes_at_next_dryer(found, flashes, ring, places, bays)
  found
}

// Gives each ink its place, from whether each is flashed. Until the idle passes are spent, a
// stretch passes an idle dryer whenever that makes it the lead of a bay that has none.
fn assign_bays(flashes: [Bool], ring: Ring, idle_passes: Size) -> (List<Place>, List<Bay>) {
  proved require can_spend(flashes, ring, idle_passes)
  claim result.0.size == flashes.size and are_seated(ring, result.0, result.1)
  claim are_in_turn(flashes, ring, result.0)
  claim passes_before(ring, result.0[flashes.size - 1].leg)
    == flashes_before(flashes, flashes.size - 1) + idle_passes
  claim is_used(ring, result.0[flashes.size - 1].leg)
  claim room_for(result.1) == flashes.size + last_bay_of(ring) - idle_passes
  claim if idle_passes == 0 {
    every place in result.0 { place.leg.bay == 0 or not place.is_lead }
  }

  claim never panics

  var bays = List.filled(ring.last_bay() + 1, Bay {}), idle_passes_left = idle_passes
  var places: List<Place> = [Place { leg: Leg { revolution: 1, bay: 0 }, is_lead: true, offset: 0 }]
  bays[0].lead = 1
  for at in 1..flashes.size {
    spec spent = idle_passes - idle_passes_left

    invariant places.size == at and 0 <= spent <= idle_passes
    invariant are_seated(ring, places, bays)
    invariant bays[0].lead > 0
    invariant places[at - 1].leg.revolution <= 2 * at
    invariant every bay in bays { bay.lead <= at and bay.others <= at }
    invariant passes_before(ring, places[at - 1].leg) == flashes_before(flashes, at - 1) + spent
    invariant room_for(bays) == at + last_bay_of(ring) - spent
    invariant if idle_passes_left > 0 { is_spending(ring, bays, places[at - 1].leg, spent) }

    var leg = places[at - 1].leg, is_lead = places[at - 1].is_lead
    if flashes[at - 1] {
      leg = ring.next(leg)
      is_lead = idle_passes_left > 0 and bays[ring.next(leg).bay].lead == 0
      if is_lead {
        idle_passes_left -= 1
        leg = ring.next(leg)
      }
    }

    edit bay = bays[leg.bay]
    places.push(Place { leg, is_lead, offset: if is_lead { bay.lead } else { bay.others } })
    if is_lead { bay.lead += 1 } else { bay.others += 1 }
  }

  (places, bays)
}

// Between the last dryer and the first, a stretch could stand at either end of the station numbers.
// If the job ends on a flash, it goes in bay 0, where the first stretch's idle screens cool the
// shirt. If not, it goes in the last bay, so that the job's last inks don't start another
// revolution.
fn Ring.last_bay(self) -> Size {
  if @ends_on_flash { @dryers - 1 } else { @dryers }
}

// The leg that's one dryer further on.
fn Ring.next(self, leg: Leg) -> Leg {
  if leg.bay < @last_bay() { return Leg { ..leg, bay: leg.bay + 1 } }
  Leg { revolution: leg.revolution + 1, bay: if @ends_on_flash { 0 } else { 1 } }
}

// Returns the station of each dryer.
fn number_dryers(bays: [Bay], dryers: Size) -> List<Int> {
  proved require dryers <= bays.size
  proved require room_for(bays) <= 1 << 58  // Any list of inks is smaller, so no sum overflows.
  claim result.size == dryers and are_numbered(bays, result)
  claim never panics

  var dryer_stations = List<Int>(), station = 0
  for number in 0..dryers {
    invariant station == first_station(bays, number) - 1

    station += bays[number].width() + 1
    dryer_stations.push(station)
  }

  dryer_stations
}

// The stations that come before the bay's other stretches: its lead, or else a cooling gap.
fn Bay.front(self) -> Int { max(@lead, 1) }

fn Bay.width(self) -> Int {
  if @others == 0 { @lead } else { @front() + @others }
}

fn Place.print_stop(self, bays: [Bay], dryer_stations: [Int]) -> Stop {
  first = if @leg.bay == 0 { 1 } else { dryer_stations[@leg.bay - 1] + 1 }
  behind = if @is_lead { @offset } else { bays[@leg.bay].front() + @offset }
  Stop { revolution: @leg.revolution, station: first + behind }
}

// The next dryer that the shirt meets.
fn Leg.flash_stop(self, dryer_stations: [Int]) -> Stop {
  if @bay < dryer_stations.size {
    Stop { revolution: @revolution, station: dryer_stations[@bay] }
  } else {
    Stop { revolution: @revolution + 1, station: dryer_stations[0] }
  }
}
