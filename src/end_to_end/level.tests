// The option --level, and how it goes with the command `level`.
import random
import server/scenarios { CommandResult, read_file, run_command }
import ../command
import ../computer { Level }
import ../fixtures { first_24_cells }
import ../game { Game }
import ../main { with_tool }

// The cell or the side of each move, when the computer plays itself.
fn moves_at(level: Level, deal: Int) -> List<Text> {
  var rng = random.new(deal), moves = List<Text>()
  var game = Game.deal(edit rng)
  while not game.is_over() {
    move = computer.choose_move(game, level, edit rng)
    moves.push(command.spell(move).words().last() else panic("a move has a name"))
    _ = game.play(move)
  }

  moves
}

expect moves_at(:easy, 7) != moves_at(:normal, 7)

// The hard level is too slow for a simulated machine, so test/run.sh tries it.
test "the level is the one that's asked for, or else normal" with scenarios {
  with_tool(() => {
    (option, level) =
      each(("--level easy", Level.easy), ("--level normal", Level.normal), ("", Level.normal))
    printed = run_command("--first computer --deal 7 {option}").stdout
    moves = printed.lines()
      .filter(line => line.contains(" plays "))
      .filter_map(line => line.cut(':').0.words().last().map(word => copy word))

    expect moves == moves_at(level, 7)
  })
}

test "a level that's typed before any move gives the same game and file as --level" with scenarios {
  with_tool(() => {
    (other, level) = each(("hard", "easy"), ("easy", "normal"))
    cells = first_24_cells + "\ne5\n"
    started = run_command("--deal 2 --level {level} --game started", input: cells).stdout
    changed =
      run_command("--deal 2 --level {other} --game changed", input: "level {level}\n{cells}").stdout

    prompt = "Player, turn 1 of 12: where does your ruby () go?\n"
    expect changed.replace("The level is now {level}.\n{prompt}", "") == started
    expect started.count(" plays ") == 24 and read_file("changed") == read_file("started")
  })
}

test "a game resumes at the level that was set last, which --level has to agree with"
    with scenarios {
  with_tool(() => {
    _ = run_command("--deal 3 --level normal --game g", input: "e5\nlevel easy\n")
    expect run_command("--game g {each("", "--level easy")}", input: "level\n").stdout
      .contains("The level is easy.")
    expect run_command("--game g --level normal").exit_code == 2
  })
}

test "the command that began a game is told the level that it has now" with scenarios {
  with_tool(() => {
    arguments = "--deal 3 --level normal --game m.txt"
    _ = run_command(arguments, input: "e3\nlevel easy\nquit\n")
    saved = read_file("m.txt")
    expect run_command(arguments) == CommandResult {
      exit_code: 2,
      stderr: "beads: the saved game has level easy. To resume it, leave out --level.\n",
    }

    expect run_command("--level normal --first human --deal 4 --game m.txt").stderr
      == "beads: the saved game has deal 3 and level easy. To resume it, leave out --deal and --level.\n"
    expect read_file("m.txt") == saved
  })
}
