// --help ends the process from inside main, so it needs a simulated machine, unlike main.tests.
import server/scenarios
import ./main

test "--help lists both options" with scenarios {
  scenarios.run(main.main, autostart: false, () => {
    help = scenarios.run_command("--help")
    expect help.exit_code == 0
    expect help.stdout.contains("--night N") and help.stdout.contains("--week FILE")
  })
}
