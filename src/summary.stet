// The few lines about a plan that are printed for its operator.
import csv
import unicode
import ./library { Library, Millis, Seconds }
import ./passes
import ./plan { Plan }
import ./read_order
import ./restore { Restore }

// How the restore ends for one customer.
pub data Outcome {
  customer: Text,
  priority: Int,
  files_read: Int,
  files_unavailable: Int,
  finish: Seconds?,
}

pub Outcome is csv.Csv

// The most urgent come first, and then the soonest finished.
pub fn outcomes(restore: Restore, plan: Plan) -> List<Outcome> {
  unavailable = Set.of(plan.unavailable)
  var all = List<Outcome>()
  for id, customer in restore.customers {
    missing = customer.files.count(file => unavailable.has(file))
    all.push(Outcome {
      customer: customer.name,
      priority: customer.priority,
      files_read: customer.files.size - missing,
      files_unavailable: missing,
      finish: plan.finishes[id].map(time => Seconds.units(time)),
    })
  }

  all.sorted_by(outcome => (outcome.priority, outcome.finish is none, outcome.finish else 0))
}

// For an express plan, `without` is the usual one.
pub fn text(library: Library, restore: Restore, plan: Plan, without: read Plan?) -> Text {
  files = plan.passes.sum(pass => pass.reads.size).with_noun("file", "files")
  tapes = Set.of(plan.passes.map(pass => pass.tape)).size.with_noun("tape", "tapes")
  drives = Set.of(plan.mounts.map(mount => mount.drive)).size.with_noun("drive", "drives")
  planned = passes.drive_time(library, plan.passes)
  numbered = plan.passes.sum(pass => read_order.duration(library, read_order.by_number(pass.reads)))

  var out =
    "Reads {files} from {tapes} on {drives}. Unavailable: {plan.unavailable.size.with_commas()}.\n"
  out.add(
    "Reading and winding take {clock(planned)} of drive time, against {clock(numbered)} by number.\n"
  )
  out.add("The last cartridge is put back after {clock(end_of(plan))}.\n")
  if without is some(usual) {
    made = plan.passes.size.with_noun("pass", "passes")
    loads = plan.mounts.size.with_noun("load", "loads")
    out.add("Express makes {made} in {loads}. ")
    out.add("Without it, the last cartridge is put back after {clock(end_of(usual))}.\n")
  }

  out + "\n" + customer_table(restore, plan, without)
}

// A line for each avoided cartridge that has to be loaded after all.
pub fn warnings(restore: Restore, plan: Plan, avoided: Set<Text>) -> List<Text> {
  var reads_from = Map<Text, Int>()
  for pass in plan.passes {
    label = restore.tapes[pass.tape]
    if avoided.has(label) { reads_from.get_or_insert(label, 0) += pass.reads.size }
  }

  reads_from.map((label, count) => {
    files = count.with_noun("file", "files")
    "\"{label}\" is loaded despite --avoid, for {files} with healthy copies only on avoided cartridges"
  })
}

fn end_of(plan: Plan) -> Millis { plan.mounts.map(mount => mount.put_back.end).max() else 0 }

fn customer_table(restore: Restore, plan: Plan, without: read Plan?) -> Text {
  all = outcomes(restore, plan)
  var rows: List<List<Text>> = [["customer", "priority", "read", "unavailable", "finish"]]
  for outcome in all {
    rows.push([
      outcome.customer,
      "{outcome.priority}",
      outcome.files_read.with_commas(),
      outcome.files_unavailable.with_commas(),
      finish_cell(outcome),
    ])
  }

  if without is some(usual) {
    cells = Map.of(outcomes(restore, usual), outcome => (outcome.customer, finish_cell(outcome)))
    rows[0].push("without")
    for i, outcome in all { rows[i + 1].push(cells[outcome.customer]) }
  }

  unicode.format_table(rows, [:left, :right, :right, :right, :right, :right])
}

fn finish_cell(outcome: Outcome) -> Text { outcome.finish.map(time => clock(time.units)) else "-" }

// Rounds up, so that nobody is promised too early a time.
fn clock(time: Millis) -> Text {
  seconds = time.ceil_div(1000)
  "{seconds / 3600}:{(seconds / 60 % 60).zero_pad(2)}:{(seconds % 60).zero_pad(2)}"
}

expect clock(0) == "0:00:00" and clock(59_001) == "0:01:00" and clock(360_061_000) == "100:01:01"
