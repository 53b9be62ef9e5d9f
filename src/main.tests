// These tests run the real main on a simulated machine.
import server/scenarios { CommandResult, run_command }

fn with_tool(scene: fn()) {
  scenarios.run(
    main,
    autostart: false,
    files: [("pier.csv", "1990,3.1\n1991,-999\n1994,2\n")],
    scene,
  )
}

test "the report names the years that were left out" with scenarios {
  with_tool(() => {
    expect run_command("pier.csv --missing -999").stdout
      .starts_with("RECORD\n2 readings, 1990 to 1994. Left out: 3 missing years (1991 to 1993).\n")
    expect run_command("-", input: "1990,1").stdout.starts_with("RECORD\n1 reading, 1990.\n")
  })
}

test "a record that's damaged or can't be read gives no report" with scenarios {
  with_tool(() => {
    expect run_command("-", input: "1990,1\n1990,2") == CommandResult {
      exit_code: 1,
      stderr: "highwater: line 2: this year is already in the record\n",
    }

    expect run_command("-", input: "")
      == CommandResult { exit_code: 1, stderr: "highwater: the record has no readings\n" }
    expect run_command("x")
      == CommandResult { exit_code: 2, stderr: "highwater: \"x\": no such file or folder\n" }
  })
}

test "--years and --exact reach the table" with scenarios {
  with_tool(() => {
    expect run_command("- --years 3", input: "1990,1").stdout.contains(" 75.00% ")
    expect run_command("- --years 3 --exact", input: "1990,1").stdout.contains(" 3/4 ")
    expect run_command("- --exact", input: "1990,1").stdout.contains(" 20/21 ")
    expect run_command("pier.csv --years 0").exit_code == 2
  })
}
