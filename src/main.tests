// These tests run the real main on a simulated machine.
import server/scenarios { run_command }

test "it answers each line, and stops when the input ends" with scenarios {
  scenarios.run(main, autostart: false, () => {
    ran = run_command("", input: "sounds\n")
    expect ran.exit_code == 0 and ran.stderr == ""
    expect ran.stdout.contains("  nasal      m n ñ ŋ\n")
  })
}
