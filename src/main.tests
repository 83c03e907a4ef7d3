// These tests run the real main on a simulated machine.
import server/scenarios { run_command }

fn with_game(scene: fn()) { scenarios.run(main, autostart: false, scene) }

test "a seed repeats its game" with scenarios {
  with_game(() => {
    input = "help\nswap a pay a 30 offer\nno\npass\nyes\nline\norder d c b a me ask b 5\nquit\n"
    first = run_command("--seed 7", input: input)
    expect first.exit_code == 0 and first.stderr == ""
    expect first.stdout.starts_with("TURNS AT THE TROUGH (seed 7)\n")
    expect run_command("--seed 7", input: input) == first
  })
}

test "the game ends when the input does" with scenarios {
  with_game(() => {
    ended = run_command("", input: "")
    expect ended.exit_code == 0
    expect ended.stdout.ends_with("You leave no better and no worse off than you came.\n")
  })
}

test "a bad option is reported" with scenarios {
  with_game(() => { expect run_command("--seed camel").exit_code == 2 })
}
