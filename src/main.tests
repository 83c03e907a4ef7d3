// These tests run the real main on a simulated machine.
import server/scenarios { run_command }

fn with_game(scene: fn()) { scenarios.run(main, autostart: false, scene) }

test "a seed repeats its game" with scenarios {
  with_game(() => {
    input = "help\nswap a pay a 30 offer\nno\npass\nyes\nline\norder d c b a me ask b 5\nquit\n"
    first = run_command("--seed 7", input: input)
    expect first.exit_code == 0 and first.stderr == ""
    expect first.stdout.starts_with("TURNS AT THE TROUGH (seed 7)\n")
    expect run_command("--seed 7", input: input) == first
  })
}

test "the game ends when the input does" with scenarios {
  with_game(() => {
    ended = run_command("", input: "")
    expect ended.exit_code == 0
    expect ended.stdout.ends_with("You leave no better and no worse off than you came.\n")
  })
}

// With seed 7, these lines strike four bargains, and leave Chadia's offer awaiting your answer.
const until_chadia_asks = "swap amina pay amina 160 offer\npass\npass\npass\npass\n"

const readme: [u8] = embed "../README.md"

// Whether the text is one whole indented block of README.md.
fn is_block_in_readme(text: Str) -> Bool {
  readme.contains("\n\n{text.lines().map(row => "    {row}\n").join("")}\n")
}

test "the README's example goes as it says" with scenarios {
  with_game(() => {
    typed = "swap amina pay amina 160 offer\n"
    shown = run_command("--seed 7", input: typed).stdout
    expect shown.contains("+160  claims that the delay costs 172\n")
    expect shown.contains("Amina agrees.\nThe bargain is struck.\n")

    [.., prompt, reply] = shown.cut_text("\n\nAmina offers:").0.split_text("\n\n").list()
      else panic("the opening comes first")
    expect is_block_in_readme("stet build\ntmp/main --seed 7")
    expect is_block_in_readme(prompt) and is_block_in_readme(typed) and is_block_in_readme(reply)
  })
}

test "an offer that's waiting isn't accepted by quit, by what follows it, or by the input's end"
    with scenarios {
  with_game(() => {
    for ending in ["", "quit\n", "quit\nyes\n"] {
      shown = run_command("--seed 7", input: until_chadia_asks + ending).stdout
      expect shown.contains("Yes, no or counter?\n\nRESULTS\n")
      expect shown.count("\nBargain ") == 4
    }

    accepted = run_command("--seed 7", input: until_chadia_asks + "yes\n").stdout
    expect accepted.contains("Bargain 5, offered by Chadia in round 5:")
  })
}

test "a bad option is reported" with scenarios {
  with_game(() => {
    refused = run_command("--seed camel")
    expect refused.exit_code == 2 and refused.stdout == "" and refused.stderr.contains("--seed")
  })
}

test "a season has 1 to 7 days" with scenarios {
  with_game(() => {
    for days in ["0", "8", "-1", "two", "1.5", "99999999999999999999"] {
      refused = run_command("--seed 7 --days {days}")
      expect refused.exit_code == 2 and refused.stdout == "" and refused.stderr.contains("--days")
    }

    longest = run_command("--seed 7 --days 7", input: "next\n".repeat(8))
    expect longest.stdout.contains("\nDay 7 of 7. Round 1 of 6.")
    expect longest.stdout.count(" is over. ") == 6

    expect run_command("--seed 7 --days 1", input: until_chadia_asks)
      == run_command("--seed 7", input: until_chadia_asks)
  })
}

test "quit or the input's end stops the season on the day that it has reached" with scenarios {
  with_game(() => {
    for ending in ["", "quit\n", "quit\nnext\n"] {
      shown = run_command("--seed 7 --days 3", input: until_chadia_asks + ending).stdout
      expect shown.contains("Yes, no or counter?\n\nRESULTS\n\nDay 1. The original line was ")
      expect shown.count("\nBargain ") == 4 and not shown.contains("Day 2")
    }
  })
}

// Each game has what's typed in NAME.in, and all that's printed in NAME.out.
const transcripts = embed "transcripts/"

fn transcript(name: Str) -> Text {
  (_, bytes) = transcripts.first_where(file => file.0 == name) else panic("no such transcript")
  bytes.utf8_lossy()
}

test "whole games print what their transcripts say" with scenarios {
  (name, options) = each(
    ("two_whole_days", "--seed 7 --days 2"),
    ("next_and_skipped_seed", "--seed 28 --days 3"),
    ("counter_in_last_round", "--seed 24 --days 3"),
    ("dropped_offer", "--seed 25 --days 2"),
    ("notes_in_one_day", "--seed 4 --days 1"),
    ("largest_seed", "--seed 9223372036854775807 --days 2"),
    ("kept_draft", "--seed 4"),
    ("tip_struck", "--seed 8"),
    ("tip_refused", "--seed 7"),
    ("tip_turned_away", "--seed 3"),
    ("tip_drops_draft", "--seed 36"),
    ("tip_while_asked", "--seed 5"),
    ("tip_each_day", "--seed 12 --days 2"),
    ("tip_in_last_round", "--seed 5"),
    ("tip_delays_others", "--seed 47"),
    ("tip_once_line_changes", "--seed 576"),
    ("refused_line", "--seed 19"),
    ("countered_line", "--seed 200"),
    ("refused_all_day", "--seed 97"),
    ("other_deal_struck", "--seed 405"),
    ("no_other_deal", "--seed 1495"),
    ("commas", "--seed 7"),
    ("help_and_ideas", "--seed 25"),
    ("ideas_each_day", "--seed 7 --days 2"),
    ("mistyped_lines", "--seed 4"),
    ("impossible_drafts", "--seed 7"),
    ("moving_others", "--seed 45"),
    ("deal_refused_by_others", "--seed 243"),
    ("negative_seed", "--seed -2 --days 2"),
  )
  with_game(() => {
    played = run_command(options, input: transcript("{name}.in"))
    expect played.exit_code == 0 and played.stderr == ""
    expect played.stdout == transcript("{name}.out")
  })
}
