part of plan

// What `--avoid` promises of both kinds of plan. `listed` has each copy's health as the catalog
// gives it.
pub proof fn cartridges_are_avoided(
  library: Library,
  listed: Restore,
  labels: Set<Text>,
  express: Priority,
) {
  claim if listed.avoiding(labels) returns restore {
    if make(library, restore) returns usual { usual.avoids(listed, labels) }
  }

  claim if listed.avoiding(labels) returns restore {
    if make_express(library, restore, express) returns planned { planned.avoids(listed, labels) }
  }

  if listed.avoiding(labels) returns restore {
    if make(library, restore) returns usual { holds_as_listed(listed, labels, restore, usual) }
    if make_express(library, restore, express) returns planned {
      each_mount_has_a_pass(restore, planned)
    }
  }
}

spec fn Plan.avoids(self, listed: Restore, labels: Set<Text>) -> Bool {
  opaque
  @loses_no_file(listed)
    and @loads_only_to_read()
    and every pass in @passes { pass.is_sound(listed) and passes_over(listed, labels, pass) }
}

spec fn Plan.loads_only_to_read(self) -> Bool {
  every mount in @mounts {
    any pass in @passes { pass.tape == mount.tape and pass.reads.size > 0 }
  }
}

// It only reads a file from an avoided tape if all of its healthy copies are on such tapes.
spec fn passes_over(listed: Restore, labels: Set<Text>, pass: Pass) -> Bool {
  every item in pass.reads {
    listed.files.get(Int(item.file)) is some(file)
      and not is_passed_over(listed.tapes, labels, file, item.source)
  }
}

proof fn each_mount_has_a_pass(restore: Restore, plan: Plan) {
  require timetable.are_fetched_as_needed(plan.placements, plan.mounts.size)
  require plan.placements.size == plan.passes.size and every i, pass in plan.passes {
    pass.is_sound(restore) and plan.mounts.get(plan.placements[i].mount)?.tape == pass.tape
  }

  claim plan.loads_only_to_read()
}

proof fn holds_as_listed(listed: Restore, labels: Set<Text>, restore: Restore, plan: Plan) {
  require restore.is_marked(labels, listed)
  require plan.loses_no_file(restore) and plan.loads_only_to_read()
  require every pass in plan.passes { pass.is_sound(restore) }
  claim plan.avoids(listed, labels)

  prove every pass in plan.passes {
    pass.is_sound(listed) and passes_over(listed, labels, pass)
  } by {
    stays_sound(listed, labels, restore, pass)
  }
}

proof fn stays_sound(listed: Restore, labels: Set<Text>, restore: Restore, pass: Pass) {
  require restore.is_marked(labels, listed) and pass.is_sound(restore)
  claim pass.is_sound(listed) and passes_over(listed, labels, pass)
}
