// The plan is saved whole or not at all, and never over another.
import server/scenarios { CommandResult, check_all_or_nothing, check_concurrent, write_file }
import ../main { arguments, run_tool, text_of, with_example }

test "an earlier plan is never replaced" with scenarios {
  with_example(() => {
    expect run_tool().exit_code == 0
    earlier = text_of("plan/arm.csv")
    write_file("requests.csv", "customer,file\n")
    stderr = "tape-restore: can't save the plan in plan: it already exists\n"
    expect run_tool() == CommandResult { exit_code: 3, stderr }
    expect text_of("plan/arm.csv") == earlier
  })
}

test "whatever fails, there's a whole plan or none" with scenarios {
  with_example(() => check_all_or_nothing(arguments))
}

test "two plans for one folder at once are never mixed" with scenarios {
  with_example(() => {
    write_file("other.csv", "customer,file\nclinic,scans/jan.tar\n")
    check_concurrent(arguments, arguments.replace("requests.csv", "other.csv"), busy: ["busy"])
  })
}
