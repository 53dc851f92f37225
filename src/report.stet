// Words a plan, or the reason that there's none, for the operator.
import ./job { Ink, Job }
import ./plan { Plan, Stop, is_valid }
import ./planner { BestPlan, Refusal }
import ./skips { Run }

// One station, or a range of them, and what it holds or does.
type Row { stations: Text, text: Text }

pub fn setup_sheet(run: Run, best: BestPlan) -> Text {
  proved require is_valid(run.job(), best.plan)
  claim never panics

  // The sheet says what was skipped.
  claim if run.as_read.inks.any(ink => ink.is_skipped) {
    result.contains("\nSkipped: {run.skipped_names().join(", ")}\n")
  }

  // Between the summary and the layout, there's the new order if there is one, and otherwise
  // nothing.
  claim if best.is_reordered {
    result.starts_with("{summary(run, best.plan)}{reordered_line(run.job(), best.plan)}\nLayout\n")
  } else {
    result.starts_with("{summary(run, best.plan)}\nLayout\n")
  }

  job = run.job()
  plan = best.plan
  layout = layout_rows(job, plan)
  var width = 0
  for row in layout { width = max(width, row.stations.size) }

  var sheet = summary(run, plan)
  if best.is_reordered { sheet.add(reordered_line(job, plan)) }

  add_section(edit sheet, "Layout", layout, width)
  for index, rows in revolution_rows(job, plan) {
    idle = if rows.is_empty() { "all" } else { "other" }
    add_section(edit sheet, "Revolution {index + 1} ({idle} stations idle)", rows, width)
  }

  sheet
}

// The sheet's first line, and the one for any skipped inks.
fn summary(run: Run, plan: Plan) -> Text {
  claim if run.as_read.inks.any(ink => ink.is_skipped) {
    result.ends_with("\nSkipped: {run.skipped_names().join(", ")}\n")
  }

  revolutions = plan.revolutions.with_noun("revolution", "revolutions")
  screens = run.job().inks.size.with_noun("screen", "screens")
  dryers = plan.dryer_stations.size.with_noun("dryer", "dryers")
  var lines = "{revolutions}, with {screens} and {dryers}\n"
  skipped = run.skipped_names()
  if not skipped.is_empty() { lines.add("Skipped: {skipped.join(", ")}\n") }
  lines
}

fn reordered_line(job: Job, plan: Plan) -> Text {
  names = plan.steps.map(step => job.inks[step.ink].name)
  "Reordered for fewer revolutions: {names.join(", ")}\n"
}

fn add_section(edit sheet: Text, title: Str, rows: [Row], width: Size) {
  claim sheet.starts_with("{old sheet}\n{title}\n")

  sheet.add("\n{title}\n")
  for row in rows { sheet.add("  {row.stations.pad_start(width)}  {row.text}\n") }
}

fn layout_rows(job: Job, plan: Plan) -> List<Row> {
  screens = plan.steps.map(step => (step.print.station, "screen: {job.inks[step.ink].name}"))
  dryers: List<(Int, Text)> = plan.dryer_stations.map(station => (station, "dryer"))

  var rows = List<Row>(), previous = 0
  for (station, text) in (screens + dryers).sorted() {
    if previous < station - 1 { rows.push(empty_row(previous + 1, station - 1)) }
    rows.push(Row { stations: "{station}", text })
    previous = station
  }

  if previous < job.stations { rows.push(empty_row(previous + 1, job.stations)) }
  rows
}

fn empty_row(first: Int, last: Int) -> Row {
  Row { stations: if first == last { "{first}" } else { "{first}-{last}" }, text: "empty" }
}

fn revolution_rows(job: Job, plan: Plan) -> List<List<Row>> {
  proved require is_valid(job, plan)
  claim never panics

  var revolutions = List.filled(plan.revolutions, List<Row>())
  for step in plan.steps {
    ink = job.inks[step.ink]
    for at, coat in step.undercoats {
      add_work(edit revolutions, coat.print, print_text(ink, at + 1))
      add_work(edit revolutions, coat.flash, "flash")
    }

    add_work(edit revolutions, step.print, print_text(ink, ink.coats))
    if step.flash is some(flash) { add_work(edit revolutions, flash, "flash") }
  }

  revolutions
}

fn print_text(ink: Ink, coat: Int) -> Text {
  if ink.coats == 1 { "print {ink.name}" } else { "print {ink.name} (coat {coat} of {ink.coats})" }
}

inline fn add_work(edit revolutions: List<List<Row>>, stop: Stop, take text: Text) {
  revolutions[stop.revolution - 1].push(Row { stations: "{stop.station}", text })
}

pub fn explanation(run: Run, refusal: Refusal) -> Text {
  job = run.job()
  match refusal {
    :circle(circle) => {
      inks = run.circle_as_read(circle)
      names = ([inks[0]] + inks.reversed()).map(ink => run.as_read.inks[ink].name)
      "its ink order goes in a circle: {names.join(" < ")}"
    }
    :no_dryer => {
      names = job.inks.filter(ink => ink.needs_dryer()).map(ink => ink.name)
      "there's no dryer to flash {names.join(", ")}"
    }
    :too_few_stations(needed) => {
      screens = job.inks.size.with_noun("screen", "screens")
      dryer = if needed > job.inks.size { " and a dryer" } else { "" }
      "it needs {needed} stations, for {screens}{dryer}, and the press has {job.stations}"
    }
  }
}
