// These tests run the real main on a simulated machine, as do those in each main_*.tests. This file
// has the helpers that they share, and the tests of the help and the target's options.
import server/scenarios { CommandResult, run_command }

pub fn with_tool(scene: fn()) {
  scenarios.run(
    main,
    autostart: false,
    files: [("pier.csv", "1990,3.1\n1991,-999\n1994,2\n")],
    scene,
  )
}

// Checks the whole of a brief answer.
pub fn check_brief(input: [u8], options: Str, lines: Str) {
  with_tool(() => {
    expect run_command("- --brief {options}", input) == CommandResult { stdout: "{lines}\n" }
  })
}

test "--help prints the help" with scenarios {
  arguments = each("--help", "-h", "pier.csv --years 3 --help")
  with_tool(() => {
    run = run_command(arguments)
    expect run.exit_code == 0 and run.stderr == ""
    expect run.stdout.starts_with("usage: highwater [options] FILE\nGives the exact odds ")
    expect run.stdout.contains("\n  --height H      a height of your own to give the odds for, ")
    expect run.stdout.contains("\n  --brief         print each answer on one line, ")
    expect run.stdout.ends_with(" such as -999 (can be repeated)\n  -h, --help\n")
  })
}

test "--years and --exact reach the table" with scenarios {
  with_tool(() => {
    expect run_command("- --years 3", input: "1990,1").stdout.contains(" 75.00% ")
    expect run_command("- --years 3 --exact", input: "1990,1").stdout.contains(" 3/4 ")
    expect run_command("- --exact", input: "1990,1").stdout.contains(" 20/21 ")
    expect run_command("pier.csv --years 0").exit_code == 2
  })
}

test "--risk and --allow set the target" with scenarios {
  with_tool(() => {
    expect run_command("pier.csv").stdout
      .contains("at most a 10.00% (1/10) risk of any exceedance in the next 20 years.")
    expect run_command("pier.csv --risk 2.5% --allow 2 --years 50").stdout
      .contains("at most a 2.50% (1/40) risk of more than 2 exceedances in the next 50 years.")
  })
}

test "a target that makes no sense is refused" with scenarios {
  (options, message) = each(
    ("--risk 0.1", "--risk has to be a chance, such as 10% or 1/10"),
    ("--risk 0.5", "--risk has to be a chance, such as 10% or 1/10"),
    ("--risk 101%", "--risk has to be a chance, such as 10% or 1/10"),
    ("--risk 0%", "--risk has to be above 0% and below 100%"),
    ("--risk 1/1", "--risk has to be above 0% and below 100%"),
    ("--allow 20", "--allow has to be less than --years"),
    ("--years 3 --allow 3", "--allow has to be less than --years"),
  )
  with_tool(() => {
    expect run_command("pier.csv {options}")
      == CommandResult { exit_code: 2, stderr: "highwater: {message} (see --help)\n" }
  })
}
