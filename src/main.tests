// These tests run the real main on a simulated machine.
import server/scenarios { CommandResult, run_command }

fn with_tool(scene: fn()) { scenarios.run(main, autostart: false, scene) }

test "it greets the conductor, and stops when the input ends" with scenarios {
  with_tool(() => {
    expect run_command("", input: "\n# nothing\n") == CommandResult { stdout: "{help.greeting}\n" }
  })
}

test "it reads nothing after quit" with scenarios {
  with_tool(() => {
    expect run_command("", input: "quit\nsing\n")
      == CommandResult { stdout: "{help.greeting}\nYou lay down the baton in the year 0.\n\n" }
  })
}

test "the greeting's suggestions all work" with scenarios {
  lines = help.greeting.lines().filter(line => line.starts_with("  "))
  with_tool(() => {
    printed = run_command("", input: lines.join("\r\n")).stdout
    for part in ["sings the old song", "Today we say tirusina", "2 dialects", "not friend"] {
      expect printed.contains(part)
    }
  })
}

test "an unknown option is refused" with scenarios {
  with_tool(() => { expect run_command("--loud").exit_code == 2 })
}

test "the request takes each number that the option does, and gives the same words" with scenarios {
  number = each("0", "-5", "+5", "007", "9223372036854775807", "-9223372036854775808")
  with_tool(() => {
    listed = run_command("--seed {number}", input: "words\n").stdout.trim_prefix(help.greeting)
    expect listed.contains("sun*")
    expect run_command("", input: "seed {number}\nwords\n").stdout.ends_with(listed)
  })
}

test "a seed gives other words, and the score names it" with scenarios {
  with_tool(() => {
    printed = run_command("--seed 7", input: "words\nscore\n").stdout
    expect printed.contains("sun*") and not printed.contains("sina")
    expect printed.ends_with("# The score: 0 directions so far.\nseed 7\n\n")
  })
}
