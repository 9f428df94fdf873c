// These tests run the real main on a simulated machine.
import server/scenarios { run_command }

fn with_game(scene: fn()) { scenarios.run(main, autostart: false, scene) }

test "the game prints whole lines, and ends quietly when its input does" with scenarios {
  with_game(() => {
    run = run_command("", input: "coat")
    expect run.exit_code == 0 and run.stderr == ""
    expect run.stdout.contains("  1  the coat") and run.stdout.contains("It's 9:00.")
    expect run.stdout.ends_with("\n")
  })
}

test "nothing is read after quit" with scenarios {
  with_game(() => {
    run = run_command("", input: "quit\ncoat\n")
    expect run.exit_code == 0 and run.stdout.ends_with("You leave, without saying why.\n\n")
  })
}

test "the only option is --help" with scenarios {
  with_game(() => {
    expect run_command("--help").stdout.contains("usage")
    expect run_command("--dog").exit_code == 2
  })
}

// Sessions that the owner wrote out, from after the opening. The player's lines begin with "> ".
const transcripts: [(Str, Str)] = embed "transcripts/"

test "every answer is laid out exactly as in the owner's sessions" with scenarios {
  set_time_limit(120s)
  (_, transcript) = each(transcripts)
  var typed = "", printed = Game.new().opening().lines.join("\n") + "\n\n"
  for line in transcript.lines() {
    if line.strip_prefix("> ") is some(command) {
      typed.add("{command}\n")
    } else {
      printed.add("{line}\n")
    }
  }

  with_game(() => {
    run = run_command("", input: typed)
    expect run.exit_code == 0 and run.stderr == ""
    expect run.stdout == "{printed}\n"
  })
}
