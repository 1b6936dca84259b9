// The CSV files that a plan is written as. Their times are in seconds since the restore began.
import csv
import ./library { Seconds }
import ./plan { Plan }
import ./restore { Restore }
import ./summary

pub data Report { name: Text, contents: Text }

data ReadRow { tape: Text, number: Int, file: Text, start: Seconds, end: Seconds }
data PassRow { tape: Text, number: Int, file: Text, start: Seconds, end: Seconds, pass: Int }
data ArmRow { action: Text, tape: Text, drive: Int, start: Seconds, end: Seconds }
data UnavailableRow { file: Text, reason: Text }

ReadRow is csv.Csv
PassRow is csv.Csv
ArmRow is csv.Csv
UnavailableRow is csv.Csv

// With `has_passes`, the read lists number the passes.
pub fn all(restore: Restore, plan: Plan, has_passes: Bool) -> List<Report> {
  read_lists(restore, plan, has_passes) + [
    report("arm.csv", arm_rows(restore, plan)),
    report("finish-times.csv", summary.outcomes(restore, plan)),
    report("unavailable.csv", unavailable_rows(restore, plan)),
  ]
}

fn read_lists(restore: Restore, plan: Plan, has_passes: Bool) -> List<Report> {
  var by_drive = Map<Size, List<PassRow>>()
  for i, pass in plan.passes {
    edit rows = by_drive.get_or_insert(plan.mounts[plan.placements[i].mount].drive, [])
    for k, item in pass.reads {
      span = plan.read_times[i][k]
      rows.push(PassRow {
        tape: restore.tapes[pass.tape],
        number: item.source.number,
        file: restore.files[item.file].name,
        start: Seconds.units(span.start),
        end: Seconds.units(span.end),
        pass: i + 1,
      })
    }
  }

  by_drive.map((drive, rows) => {
    name = "drive-{drive + 1}.csv"
    if has_passes { report(name, rows) } else { report(name, rows.map(without_pass)) }
  })
}

fn without_pass(row: PassRow) -> ReadRow {
  ReadRow { tape: row.tape, number: row.number, file: row.file, start: row.start, end: row.end }
}

fn arm_rows(restore: Restore, plan: Plan) -> List<ArmRow> {
  var rows = List<ArmRow>()
  for mount in plan.mounts {
    for (action, trip) in [("fetch", mount.fetch), ("return", mount.put_back)] {
      rows.push(ArmRow {
        action,
        tape: restore.tapes[mount.tape],
        drive: mount.drive + 1,
        start: Seconds.units(trip.start),
        end: Seconds.units(trip.end),
      })
    }
  }

  // The sort is stable, so a drive is emptied before it's filled even if trips take no time.
  rows.sorted_by(row => (row.start, row.end))
}

fn unavailable_rows(restore: Restore, plan: Plan) -> List<UnavailableRow> {
  plan.unavailable.map(id => {
    file = restore.files[id]
    reason = if file.copies.is_empty() { "not in the catalog" } else { "no healthy copy" }
    UnavailableRow { file: file.name, reason }
  })
}

// Names are written exactly, since the programs that carry out the restore have to match them.
fn report<T: csv.Csv>(name: Str, rows: [T]) -> Report {
  var writer = csv.Writer.for_programs(',', line_ending: :lf)
  writer.write_header<T>()
  for row in rows {
    writer.write_record(row) catch _ { panic("a row fits its own header") }
  }

  Report { name, contents: writer.take_text() }
}
