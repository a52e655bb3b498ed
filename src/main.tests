// These tests run the real main on a simulated machine.
import random
import server/scenarios { becomes_true, run_command, start_command }
import ./command
import ./game { Game }

fn with_tool(scene: fn()) { scenarios.run(main, autostart: false, scene) }

const first_24_cells = "a1 b1 c1 d1 e1 f1 g1 h1 i1 b2 c2 d2 e2 f2 g2 h2 c3 d3 e3 f3 g3 d4 e4 f4"

test "two people play a game to its end" with scenarios {
  with_tool(() => {
    (deal, first_score, second_score, verdict) = each(
      (1, 23, 39, "Player 2 wins, 39 to 23."),
      (3, 20, 19, "Player 1 wins, 20 to 19."),
      (45, 17, 17, "It's a draw, at 17 each."),
    )

    result = run_command("--deal {deal} --second human", input: first_24_cells.replace(" ", "\n"))
    expect result.exit_code == 0 and result.stderr == ""
    expect result.stdout.ends_with(
      "\nPlayer 1    {first_score}\nPlayer 2    {second_score}\n{verdict}\n"
    )
  })
}

test "the computer can play both sides, and a deal always plays out the same" with scenarios {
  with_tool(() => {
    result = run_command("--first computer --deal 7")
    expect result.exit_code == 0 and result.stdout.count(" plays ") == 24
    expect result.stdout.count("/\\") == 24 and not result.stdout.contains("where does")
    expect run_command("--first computer --deal 7") == result
  })
}

// The cell or the side of each move, when the computer plays itself.
fn moves_at(level: Level, deal: Int) -> List<Text> {
  var rng = random.new(deal), moves = List<Text>()
  var game = Game.deal(edit rng)
  while not game.is_over() {
    move = computer.choose_move(game, level, edit rng)
    moves.push(command.spell(move).words().last() else panic("a move has a name"))
    _ = game.play(move)
  }

  moves
}

// The hard level is too slow for a simulated machine, so test/run.sh tries it.
test "the level is the one that's asked for, or else normal" with scenarios {
  with_tool(() => {
    (option, level) =
      each(("--level easy", Level.easy), ("--level normal", Level.normal), ("", Level.normal))
    printed = run_command("--first computer --deal 7 {option}").stdout
    moves = printed.lines()
      .filter(line => line.contains(" plays "))
      .filter_map(line => line.cut(':').0.words().last().map(word => copy word))

    expect moves == moves_at(level, 7)
  })
}

expect moves_at(:easy, 7) != moves_at(:normal, 7)

test "each game is a new deal, which its printed number brings back" with scenarios {
  with_tool(() => {
    printed = run_command("", input: "e3\n").stdout
    deal = printed.lines()[0].trim_prefix("Beads Among Three Mirrors, deal ")
    expect run_command("--deal {deal}", input: "e3\n").stdout == printed
    expect run_command("", input: "e3\n").stdout != printed
  })
}

test "the example in README.md plays as it's shown" with scenarios {
  with_tool(() => {
    expect run_command("--deal 3", input: "e5\nc1\n").stdout.lines().last_items(7) == [
      "Player plays ruby on c1: 0 points",
      "Computer plays ruby on b1: 11 points",
      "  ring a1 b1 c1 +6, row a1 b1 c1 +3, row a1 b1 +2",
      "Player       2   tube ready    () <> <> () [] () () () [] []",
      "Computer    13   tube ready    () () () <> [] () [] <> [] []",
      "Player, turn 3 of 12: where does your ruby () go?",
      "The game is left unfinished.",
    ]
  })
}

test "each line is answered before the next is read" with scenarios {
  with_tool(() => {
    process = start_command("--deal 1")
    expect becomes_true(1s, () => process.stdout().ends_with("where does your aqua [] go?\n"))
    process.type_text("e5\n")
    expect becomes_true(1s, () => process.stdout().contains("ring e5 +2"))
    process.type_text("quit\n")
    expect process.wait_for_exit(1s) == 0
  })
}

test "bytes that aren't text are refused, and the end of input ends the game" with scenarios {
  with_tool(() => {
    result = run_command("", input: [0xff, 0x1b, '\n'])
    expect result.exit_code == 0 and result.stdout.contains("That isn't a cell or a command.")
    expect result.stdout.ends_with("The game is left unfinished.\n")
  })
}

test "a pipe gets color only if it's asked for" with scenarios {
  with_tool(() => {
    expect not run_command("").stdout.contains("\u{1b}")
    expect run_command("--color always").stdout.contains("\u{1b}")
  })
}

test "a terminal gets color, unless NO_COLOR or --color says otherwise" with scenarios {
  with_tool(() => {
    (arguments, is_colored) = each(
      ("", true),
      ("NO_COLOR=1", false),
      ("NO_COLOR=", true),
      ("TERM=dumb", false),
      ("NO_COLOR=1 --color always", true),
      ("--color off", false),
    )

    result = run_command(arguments, input: "quit\n", has_terminal: true)
    expect result.exit_code == 0 and result.stdout.contains("\u{1b}") == is_colored
  })
}

test "a wrong option exits with 2" with scenarios {
  with_tool(() => {
    expect run_command(each("--deal x", "--color red", "extra")).exit_code == 2
  })
}
