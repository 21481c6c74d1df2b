// These tests run the real main on a simulated machine. They cover its options, input and exit
// codes. Those in command/ use the same helpers, and cover its answers, a topic to a file.
import server/scenarios { CommandResult, run_command, start_command, write_file }
import ./sample_plans { edited, example }

pub fn with_tool(scene: fn()) {
  scenarios.run(main, autostart: false, files: [("plan", example)], scene)
}

pub fn refused(message: Str) -> CommandResult {
  CommandResult { exit_code: 2, stderr: "cover: {message}\n" }
}

// `command` may have options after its name.
pub fn expect_report(command: Str, written: sample_plans.Plan, exit_code: u8, stdout: Str) {
  with_tool(() => {
    expect run_command("{command} -", input: written.source())
      == CommandResult { exit_code, stdout }
  })
}

// Every command has to refuse the plan, whatever its options.
pub fn expect_refusal(written: sample_plans.Plan, message: Str) {
  with_tool(() => {
    for command in ["gaps -", "map - --urgency stat", "approvals -"] {
      expect run_command(command, input: written.source()) == refused("bad plan: {message}")
    }
  })
}

test "the exit code is 0 if no arrival is uncovered" with scenarios {
  expected =
    "Harbor, CT head, routine (30m to read, target 24h)\ncovered 95h, fragile 0m, uncovered 0m\n"
  with_tool(() => {
    expect run_command("gaps plan --urgency routine").exit_code == 0
    expect run_command(
      "gaps - --urgency routine",
      input: edited(example, "2027-03-14", "9999-12-31"),
    ) == CommandResult { stdout: expected }
  })
}

test "the exit code is 1 if an earlier scan is uncovered, though the last isn't" with scenarios {
  with_tool(() => {
    expect run_command("gaps plan --scan 'CT head' --urgency routine").exit_code == 0
    expect run_command("gaps plan --scan 'CT head'").exit_code == 1
  })
}

test "options choose among the sites and scans" with scenarios {
  with_tool(() => {
    expect run_command("gaps plan").stdout.count("to read") == 4
    expect run_command("gaps plan --site Lakeside").stdout.count("to read") == 1
    expect run_command("gaps plan --scan 'CT head'").stdout.count("to read") == 2
    expect run_command("gaps plan --site Lakeside --urgency stat")
      == refused("no scan in the plan matches those options")
  })
}

test "an unknown option is refused" with scenarios {
  with_tool(() => {
    result = run_command("gaps plan --sight Harbor")
    expect result.exit_code == 2 and result.stdout == "" and result.stderr.contains("--sight")
  })
}

test "an option that's given twice is refused" with scenarios {
  command = each("gaps", "map", "approvals")
  (option, one, another) = each(
    ("--site", "Harbor", "Lakeside"),
    ("--scan", "'CT head'", "'Chest X-ray'"),
    ("--urgency", "stat", "routine"),
  )
  with_tool(() => {
    result = run_command("{command} plan {option} {one} {option} {another}")
    expect result.exit_code == 2 and result.stdout == ""
    expect result.stderr.contains("{option} was given twice")
  })
}

test "only approvals takes --extend-only, and only once" with scenarios {
  command = each("gaps plan", "map plan", "approvals plan --extend-only")
  with_tool(() => {
    result = run_command("{command} --extend-only")
    expect result.exit_code == 2 and result.stdout == "" and result.stderr.contains("--extend-only")
  })
}

test "a flag that's given twice is refused" with scenarios {
  with_tool(() => {
    result = run_command("approvals plan --extend-only --extend-only")
    expect result.exit_code == 2 and result.stdout == ""
    expect result.stderr.contains("--extend-only was given twice")
  })
}

test "a plan that can't be read is refused" with scenarios {
  with_tool(() => {
    expect run_command("gaps x") == refused(`"x": no such file or folder`)
    expect run_command("gaps -", input: "\{")
      == refused("bad plan: must be JSON, but ends too soon")

    write_file("binary", [0xff])
    expect run_command("gaps binary") == refused("the plan isn't UTF-8")
  })
}

test "lost output has its own exit code" with scenarios {
  command = each("gaps", "approvals")
  with_tool(() => {
    process = start_command("{command} plan")
    process.close_output()
    expect process.wait_for_exit(1m) == 3
  })
}
