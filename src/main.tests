// These tests run the real main on a simulated machine.
import server/scenarios { becomes_true, run_command, start_command }

fn with_tool(scene: fn()) { scenarios.run(main, autostart: false, scene) }

test "each question is printed before its answer is read" with scenarios {
  with_tool(() => {
    process = start_command("--seed 1")
    expect becomes_true(1s, () => process.stdout().ends_with("Answer in English.\n"))
    process.type_text("hates\n")
    expect becomes_true(1s, () => process.stdout().ends_with("whole sentence in English.\n"))
    process.close_input()
    expect process.wait_for_exit(1s) == 0
  })
}

test "a random game names its seed, which plays it again" with scenarios {
  with_tool(() => {
    first = run_command("")
    seed = first.stdout.split_in(ascii_set("()")).get(1) else panic("the title has the seed")
    expect run_command("--{seed}") == first
  })
}

test "a random hard game names its seed, which plays it again" with scenarios {
  with_tool(() => {
    first = run_command("--hard")
    title = first.stdout.split_in(ascii_set("()")).get(1) else panic("the title has the seed")
    seed = title.strip_suffix(", hard") else panic("the title says that it's hard")
    expect run_command("--{seed} --hard") == first
  })
}

test "quit names a negative seed in a form that plays it again" with scenarios {
  with_tool(() => {
    first = run_command("--seed=-1 --hard", input: "quit\n")
    expect first.stdout.starts_with("\nTHE FLATTERING INTERPRETER (seed -1, hard)\n")
    expect first.stdout.ends_with(
      "\nYou slip away. To meet this ambassador again, use --seed -1 --hard.\n"
    )
    expect run_command("--seed -1 --hard", input: "quit\n") == first
  })
}

test "bytes that aren't text are read as symbols" with scenarios {
  with_tool(() => {
    alone = run_command("--seed 1", input: [0xff, 0xfe, '\n'])
    expect alone.exit_code == 0 and alone.stdout.ends_with("really mean?\n")
    in_word = run_command("--seed 1", input: ['a', 0xff, 0xfe, 'b', '\n'])
    expect in_word.exit_code == 0 and in_word.stdout.contains("I found no opinion in that.")
  })
}

test "a seed has to be a whole number" with scenarios {
  with_tool(() => {
    for seed in ["x", "1.5", "99999999999999999999"] {
      result = run_command("--seed {seed}")
      expect result.exit_code == 2 and result.stdout == ""
    }
  })
}
