// These tests run the real main on a simulated machine.
import server/scenarios { CommandResult, run_command }

fn with_tool(scene: fn()) {
  scenarios.run(
    main,
    autostart: false,
    files: [("pier.csv", "1990,3.1\n1991,-999\n1994,2\n")],
    scene,
  )
}

test "the report names the years that were left out" with scenarios {
  with_tool(() => {
    expect run_command("pier.csv --missing -999").stdout
      .starts_with("RECORD\n2 readings, 1990 to 1994. Left out: 3 missing years (1991 to 1993).\n")
    expect run_command("-", input: "1990,1").stdout.starts_with("RECORD\n1 reading, 1990.\n")
  })
}

test "a record that's damaged or can't be read gives no report" with scenarios {
  with_tool(() => {
    expect run_command("-", input: "1990,1\n1990,2") == CommandResult {
      exit_code: 1,
      stderr: "highwater: line 2: this year is already in the record\n",
    }

    expect run_command("-", input: "")
      == CommandResult { exit_code: 1, stderr: "highwater: the record has no readings\n" }
    expect run_command("x")
      == CommandResult { exit_code: 2, stderr: "highwater: \"x\": no such file or folder\n" }
  })
}

test "--years and --exact reach the table" with scenarios {
  with_tool(() => {
    expect run_command("- --years 3", input: "1990,1").stdout.contains(" 75.00% ")
    expect run_command("- --years 3 --exact", input: "1990,1").stdout.contains(" 3/4 ")
    expect run_command("- --exact", input: "1990,1").stdout.contains(" 20/21 ")
    expect run_command("pier.csv --years 0").exit_code == 2
  })
}

test "--risk and --allow set the target" with scenarios {
  with_tool(() => {
    expect run_command("pier.csv").stdout
      .contains("at most a 10.00% (1/10) risk of any exceedance in the next 20 years.")
    expect run_command("pier.csv --risk 2.5% --allow 2 --years 50").stdout
      .contains("at most a 2.50% (1/40) risk of more than 2 exceedances in the next 50 years.")
  })
}

test "a target that makes no sense is refused" with scenarios {
  (options, message) = each(
    ("--risk 0.1", "--risk has to be a chance, such as 10% or 1/10"),
    ("--risk 101%", "--risk has to be a chance, such as 10% or 1/10"),
    ("--risk 0%", "--risk has to be above 0% and below 100%"),
    ("--risk 1/1", "--risk has to be above 0% and below 100%"),
    ("--allow 20", "--allow has to be less than --years"),
  )
  with_tool(() => {
    expect run_command("pier.csv {options}")
      == CommandResult { exit_code: 2, stderr: "highwater: {message} (see --help)\n" }
  })
}

test "missing years change nothing but the account of the record" with scenarios {
  with_tool(() => {
    full = run_command("-", input: "1,2\n2,5\n3,5\n4,6\n5,8").stdout
    gappy = run_command("- --missing 99", input: "1,2\n2,\n3,5\n7,5\n8,99\n9,6\n50,8\n51,NA").stdout
    expect full.contains("\nODDS\n")
    expect full.cut_text("\nODDS\n").1 == gappy.cut_text("\nODDS\n").1
  })
}
