// Whole games, deals, input and color.
import server/scenarios { run_command }
import ../fixtures { first_24_cells }
import ../main { answer_to, left_at_prompt, with_tool }

test "two people play a game to its end" with scenarios {
  with_tool(() => {
    (deal, first_score, second_score, verdict) = each(
      (1, 23, 39, "Player 2 wins, 39 to 23."),
      (3, 20, 19, "Player 1 wins, 20 to 19."),
      (45, 17, 17, "It's a draw, at 17 each."),
    )

    result = run_command("--deal {deal} --second human", input: first_24_cells)
    expect result.exit_code == 0 and result.stderr == ""
    expect result.stdout.ends_with(
      "\nPlayer 1    {first_score}\nPlayer 2    {second_score}\n{verdict}\n"
    )
  })
}

test "the computer can play both sides, and a deal always plays out the same" with scenarios {
  with_tool(() => {
    result = run_command("--first computer --deal 7")
    expect result.exit_code == 0 and result.stdout.count(" plays ") == 24
    expect result.stdout.count("/\\") == 24 and not result.stdout.contains("where does")
    expect run_command("--first computer --deal 7") == result
  })
}

test "each game is a new deal, which its printed number brings back" with scenarios {
  with_tool(() => {
    printed = run_command("", input: "e3\n").stdout
    deal = printed.lines()[0].trim_prefix("Beads Among Three Mirrors, deal ")
    expect run_command("--deal {deal}", input: "e3\n").stdout == printed
    expect run_command("", input: "e3\n").stdout != printed
  })
}

const readme: Str = embed "../../README.md"

test "the example in README.md plays as it's shown" with scenarios {
  with_tool(() => {
    printed = run_command("--deal 3", input: "e5\nc1\n").stdout
    shown = printed.lines().last_items(27).map(line => "    {line}\n").join("")
    expect readme.contains(`printf 'e5\nc1\n' | tmp/main --deal 3 | tail -n 27` + "\n{shown}\n")
    expect printed.lines().last_items(7) == [
      "Player plays ruby on c1: 0 points",
      "Computer plays ruby on b1: 11 points",
      "  ring a1 b1 c1 +6, row a1 b1 c1 +3, row a1 b1 +2",
      "Player       2   tube ready    () <> <> () [] () () () [] []",
      "Computer    13   tube ready    () () () <> [] () [] <> [] []",
      "Player, turn 3 of 12: where does your ruby () go?",
      "The game is left unfinished.",
    ]
  })
}

test "each line is answered before the next is read" with scenarios {
  with_tool(() => {
    process = left_at_prompt("--deal 1")
    expect process.stdout().ends_with("where does your aqua [] go?\n")
    expect answer_to(process, "e5").contains("ring e5 +2")
    process.type_text("quit\n")
    expect process.wait_for_exit(1s) == 0
  })
}

test "bytes that aren't text are refused, and the end of input ends the game" with scenarios {
  with_tool(() => {
    result = run_command("", input: [0xff, 0x1b, '\n'])
    expect result.exit_code == 0 and result.stdout.contains("That isn't a cell or a command.")
    expect result.stdout.ends_with("The game is left unfinished.\n")
  })
}

test "a pipe gets color only if it's asked for" with scenarios {
  with_tool(() => {
    expect not run_command("").stdout.contains("\u{1b}")
    expect run_command("--color always").stdout.contains("\u{1b}")
  })
}

test "a terminal gets color, unless NO_COLOR or --color says otherwise" with scenarios {
  with_tool(() => {
    (arguments, is_colored) = each(
      ("", true),
      ("NO_COLOR=1", false),
      ("NO_COLOR=", true),
      ("TERM=dumb", false),
      ("NO_COLOR=1 --color always", true),
      ("--color off", false),
    )

    result = run_command(arguments, input: "quit\n", has_terminal: true)
    expect result.exit_code == 0 and result.stdout.contains("\u{1b}") == is_colored
  })
}

test "a wrong option exits with 2" with scenarios {
  with_tool(() => {
    expect run_command(each("--deal x", "--color red", "extra")).exit_code == 2
  })
}
