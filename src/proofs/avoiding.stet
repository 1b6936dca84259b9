part of plan

// What `--avoid` promises of both kinds of plan. `listed` has each copy's health as the catalog
// gives it.
pub proof fn cartridges_are_avoided(
  library: Library,
  listed: Restore,
  labels: Set<Text>,
  express: Priority,
) {
  claim if listed.avoiding(labels) returns restore {
    if make(library, restore) returns usual { usual.avoids(listed, labels) }
  }

  claim if listed.avoiding(labels) returns restore {
    if make_express(library, restore, express) returns planned { planned.avoids(listed, labels) }
  }

  if listed.avoiding(labels) returns restore {
    if make(library, restore) returns usual { holds_as_listed(listed, labels, restore, usual) }
    if make_express(library, restore, express) returns planned {
      each_mount_has_a_job(restore, planned)
      holds_as_listed(listed, labels, restore, planned)
    }
  }
}

spec fn Plan.avoids(self, listed: Restore, labels: Set<Text>) -> Bool {
  opaque
  @loses_no_file(listed)
    and @loads_only_to_read()
    and every job in @jobs { job.is_sound(listed) and passes_over(listed, labels, job) }
}

spec fn Plan.loses_no_file(self, restore: Restore) -> Bool {
  every id, file in restore.files {
    jobs.times_read(@jobs, id) == Int(has_healthy_copy(file))
      and @unavailable.count(each => Int(each) == id) == Int(not has_healthy_copy(file))
  }
}

spec fn Plan.loads_only_to_read(self) -> Bool {
  every mount in @mounts {
    any job in @jobs { job.tape == mount.tape and job.reads.size > 0 }
  }
}

// It only reads a file from an avoided tape if all of its healthy copies are on such tapes.
spec fn passes_over(listed: Restore, labels: Set<Text>, job: Job) -> Bool {
  every item in job.reads {
    listed.files.get(Int(item.file)) is some(file)
      and not is_passed_over(listed.tapes, labels, file, item.source)
  }
}

proof fn each_mount_has_a_job(restore: Restore, plan: Plan) {
  require timetable.are_fetched_as_needed(plan.placements, plan.mounts.size)
  require plan.placements.size == plan.jobs.size and every i, job in plan.jobs {
    job.is_sound(restore) and plan.mounts.get(plan.placements[i].mount)?.tape == job.tape
  }

  claim plan.loads_only_to_read()
}

proof fn holds_as_listed(listed: Restore, labels: Set<Text>, restore: Restore, plan: Plan) {
  require restore.is_marked(labels, listed)
  require plan.loses_no_file(restore) and plan.loads_only_to_read()
  require every job in plan.jobs { job.is_sound(restore) }
  claim plan.avoids(listed, labels)

  prove every job in plan.jobs { job.is_sound(listed) and passes_over(listed, labels, job) } by {
    stays_sound(listed, labels, restore, job)
  }
}

proof fn stays_sound(listed: Restore, labels: Set<Text>, restore: Restore, job: Job) {
  require restore.is_marked(labels, listed) and job.is_sound(restore)
  claim job.is_sound(listed) and passes_over(listed, labels, job)
}
