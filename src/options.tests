// These tests run the real main on a simulated machine, to see its two outputs apart.
import server/scenarios { run_command }
import ./main

test "--help prints a usage that has --records" with scenarios {
  scenarios.run(main.main, autostart: false, () => {
    help = run_command("--help")
    expect help.exit_code == 0 and help.stdout.contains("--records FILE")
  })
}

test "a wrong option is named on standard error, and exits with 2" with scenarios {
  (option, complaint) =
    each(("--bogus", "unknown option --bogus"), ("--records", "--records needs a value"))
  scenarios.run(main.main, autostart: false, () => {
    refusal = run_command(option)
    expect refusal.exit_code == 2 and refusal.stderr.contains(complaint) and refusal.stdout == ""
  })
}
