// These tests run the real main on a simulated machine.
import random
import server/scenarios {
  CommandResult, HostProcess, becomes_true, check_all_or_nothing, main_host, read_file,
  read_file_bytes, run_command, start_command, write_file,
}
import ./command
import ./fixtures { deal_3, first_24_cells }
import ./game { Game }

fn with_tool(scene: fn()) { scenarios.run(main, autostart: false, scene) }

const warning = "Can't save to g.\n"
const how_to_keep = "Type save NAME to keep this game.\n"
const study_prompt = "Type undo, history or quit.\n"

// Waits for a prompt, and returns all that's been printed after the first `skipped` bytes.
fn up_to_prompt(process: HostProcess, skipped: Size) -> Text {
  prompts = [" go?\n", study_prompt]
  expect becomes_true(
    1s,
    () => prompts.any(prompt => process.stdout()[skipped..].ends_with(prompt)),
  )
  copy process.stdout()[skipped..]
}

fn left_at_prompt(arguments: Str) -> HostProcess {
  process = start_command(arguments)
  _ = up_to_prompt(process, 0)
  process
}

fn answer_to(process: HostProcess, line: Str) -> Text {
  printed = process.stdout().size
  process.type_text("{line}\n")
  up_to_prompt(process, printed)
}

test "two people play a game to its end" with scenarios {
  with_tool(() => {
    (deal, first_score, second_score, verdict) = each(
      (1, 23, 39, "Player 2 wins, 39 to 23."),
      (3, 20, 19, "Player 1 wins, 20 to 19."),
      (45, 17, 17, "It's a draw, at 17 each."),
    )

    result = run_command("--deal {deal} --second human", input: first_24_cells)
    expect result.exit_code == 0 and result.stderr == ""
    expect result.stdout.ends_with(
      "\nPlayer 1    {first_score}\nPlayer 2    {second_score}\n{verdict}\n"
    )
  })
}

test "the computer can play both sides, and a deal always plays out the same" with scenarios {
  with_tool(() => {
    result = run_command("--first computer --deal 7")
    expect result.exit_code == 0 and result.stdout.count(" plays ") == 24
    expect result.stdout.count("/\\") == 24 and not result.stdout.contains("where does")
    expect run_command("--first computer --deal 7") == result
  })
}

// The cell or the side of each move, when the computer plays itself.
fn moves_at(level: Level, deal: Int) -> List<Text> {
  var rng = random.new(deal), moves = List<Text>()
  var game = Game.deal(edit rng)
  while not game.is_over() {
    move = computer.choose_move(game, level, edit rng)
    moves.push(command.spell(move).words().last() else panic("a move has a name"))
    _ = game.play(move)
  }

  moves
}

// The hard level is too slow for a simulated machine, so test/run.sh tries it.
test "the level is the one that's asked for, or else normal" with scenarios {
  with_tool(() => {
    (option, level) =
      each(("--level easy", Level.easy), ("--level normal", Level.normal), ("", Level.normal))
    printed = run_command("--first computer --deal 7 {option}").stdout
    moves = printed.lines()
      .filter(line => line.contains(" plays "))
      .filter_map(line => line.cut(':').0.words().last().map(word => copy word))

    expect moves == moves_at(level, 7)
  })
}

expect moves_at(:easy, 7) != moves_at(:normal, 7)

test "each game is a new deal, which its printed number brings back" with scenarios {
  with_tool(() => {
    printed = run_command("", input: "e3\n").stdout
    deal = printed.lines()[0].trim_prefix("Beads Among Three Mirrors, deal ")
    expect run_command("--deal {deal}", input: "e3\n").stdout == printed
    expect run_command("", input: "e3\n").stdout != printed
  })
}

test "the example in README.md plays as it's shown" with scenarios {
  with_tool(() => {
    expect run_command("--deal 3", input: "e5\nc1\n").stdout.lines().last_items(7) == [
      "Player plays ruby on c1: 0 points",
      "Computer plays ruby on b1: 11 points",
      "  ring a1 b1 c1 +6, row a1 b1 c1 +3, row a1 b1 +2",
      "Player       2   tube ready    () <> <> () [] () () () [] []",
      "Computer    13   tube ready    () () () <> [] () [] <> [] []",
      "Player, turn 3 of 12: where does your ruby () go?",
      "The game is left unfinished.",
    ]
  })
}

test "each line is answered before the next is read" with scenarios {
  with_tool(() => {
    process = left_at_prompt("--deal 1")
    expect process.stdout().ends_with("where does your aqua [] go?\n")
    expect answer_to(process, "e5").contains("ring e5 +2")
    process.type_text("quit\n")
    expect process.wait_for_exit(1s) == 0
  })
}

test "bytes that aren't text are refused, and the end of input ends the game" with scenarios {
  with_tool(() => {
    result = run_command("", input: [0xff, 0x1b, '\n'])
    expect result.exit_code == 0 and result.stdout.contains("That isn't a cell or a command.")
    expect result.stdout.ends_with("The game is left unfinished.\n")
  })
}

test "a pipe gets color only if it's asked for" with scenarios {
  with_tool(() => {
    expect not run_command("").stdout.contains("\u{1b}")
    expect run_command("--color always").stdout.contains("\u{1b}")
  })
}

test "a terminal gets color, unless NO_COLOR or --color says otherwise" with scenarios {
  with_tool(() => {
    (arguments, is_colored) = each(
      ("", true),
      ("NO_COLOR=1", false),
      ("NO_COLOR=", true),
      ("TERM=dumb", false),
      ("NO_COLOR=1 --color always", true),
      ("--color off", false),
    )

    result = run_command(arguments, input: "quit\n", has_terminal: true)
    expect result.exit_code == 0 and result.stdout.contains("\u{1b}") == is_colored
  })
}

test "a wrong option exits with 2" with scenarios {
  with_tool(() => {
    expect run_command(each("--deal x", "--color red", "extra")).exit_code == 2
  })
}

test "--game writes a new game at once, and has each move by the next prompt" with scenarios {
  with_tool(() => {
    process = left_at_prompt("--deal 3 --game g")
    expect process.stdout().contains("turn 1 of 12")
    expect read_file("g") == deal_3 and not process.stdout().contains("Resumed")
    expect answer_to(process, "e5").contains("turn 2 of 12")
    process.signal(:kill)
    expect read_file("g") == "{deal_3}e5\na1\n"
  })
}

test "a resumed game says how many moves it had, and the computer moves if it's due"
    with scenarios {
  with_tool(() => {
    (moves, said, after) = each(
      ("", "Resumed after 0 moves.", ""),
      ("E5", "Resumed after 1 move.", "e5\na1\n"),
      ("E5\nA1", "Resumed after 2 moves.", "E5\nA1"),
    )

    write_file("g", deal_3 + moves)
    lines = run_command("--game g").stdout.lines().map(line => copy line)
    expect lines[0] == "Beads Among Three Mirrors, deal 3" and lines[3] == said
    expect read_file("g") == deal_3 + after
  })
}

test "two computers finish a resumed game as they would have" with scenarios {
  with_tool(() => {
    whole = run_command("--first computer --level easy --deal 7 --game g").stdout
    finished = read_file("g") else panic("the game wasn't written")
    expect finished.lines().size == 4 + 24

    write_file("g", finished.lines()[..4 + each(0, 7, 23)].join("\n"))
    expect whole.ends_with(run_command("--game g").stdout.lines()[4..].join("\n") + "\n")
    expect read_file("g") == finished
  })
}

test "options may repeat the file's settings, and one that differs is named" with scenarios {
  with_tool(() => {
    contents = "deal 3\nfirst computer\nsecond human\nlevel easy\n"
    write_file("g", contents)
    (name, given, held) = each(
      ("deal", "4", "3"),
      ("first", "human", "computer"),
      ("second", "computer", "human"),
      ("level", "normal", "easy"),
    )

    expect run_command("--game g --{name} {given}", input: "e3\n") == CommandResult {
      exit_code: 2,
      stderr: "beads: the saved game has {name} {held}. To resume it, leave out --{name}.\n",
    }

    expect read_file("g") == contents

    same = "--deal 3 --first computer --second human --level easy"
    expect run_command("--game g {same}").exit_code == 0
  })
}

test "a file that isn't a game is left alone, and its wrong line is named" with scenarios {
  with_tool(() => {
    (contents, message) = each(
      (concat([""]), "line 1: expected deal and a number"),
      (concat(["deal 3\nfirst human\n"]), "line 3: expected second human or second computer"),
      (concat([deal_3, [0xff]]), "line 5: expected a move, such as e3 or turn left"),
      (
        concat([
          "deal 3\nfirst human\nsecond human\nlevel normal\n\ne3\nd2\nturn bottom\nf3\nturn left\nz9\n",
        ]),
        "line 10: expected a move that's allowed",
      ),
    )

    write_file("g", contents)
    expect run_command("--game g") == CommandResult { exit_code: 2, stderr: "beads: {message}\n" }
    expect read_file_bytes("g") == contents
  })
}

test "a file that can't be read or created is an error" with scenarios {
  with_tool(() => {
    write_file("folder/g", deal_3)
    result = run_command("--game {each("folder", "missing/g", "folder/g/g")}")
    expect result.exit_code == 2 and result.stdout == "" and result.stderr.starts_with("beads: ")
  })
}

test "of two runs that move at once in one file, one keeps it and the other is told"
    with scenarios {
  with_tool(() => {
    two_people = deal_3.replace("computer", "human")
    write_file("g", two_people)
    runs = [start_command("--game g"), start_command("--game g")]
    for run in runs { expect up_to_prompt(run, 0).contains("turn 1 of 12") }
    moves = ["e5\ne4\n", "a1\nb1\n"]
    for at, run in runs { run.type_text(moves[at] + "quit\n") }
    for run in runs { expect run.wait_for_exit(5s) == 0 }

    refusals = runs.map(run => run.stdout().count("Can't save to g."))
    expect refusals.sorted() == [0, 2]
    expect read_file("g") == two_people + moves[if refusals[0] == 0 { 0 } else { 1 }]
  })
}

test "a run that repeats what another has saved is still refused, and the other goes on saving"
    with scenarios {
  with_tool(() => {
    (repeated, next, saved) = each(
      ("e5", "undo", "{deal_3}e5\na1\n"),
      ("e5", "i1", "{deal_3}e5\na1\n"),
      ("level hard", "level easy", deal_3.replace("normal", "hard")),
    )

    (first, second) = (left_at_prompt("--deal 3 --game g"), left_at_prompt("--game g"))
    expect not answer_to(second, repeated).contains(warning)
    for line in [repeated, next] {
      expect answer_to(first, line).contains(warning)
      expect read_file("g") == saved
    }

    expect not answer_to(second, "level normal").contains(warning)
  })
}

test "a refused run stays refused when the other takes its move back" with scenarios {
  with_tool(() => {
    (first, second) = (left_at_prompt("--deal 3 --game g"), left_at_prompt("--game g"))
    _ = answer_to(second, "e5")
    expect answer_to(first, "e3").contains(warning)
    _ = answer_to(second, "undo")
    expect answer_to(first, "e5").contains(warning) and read_file("g") == deal_3
    expect not answer_to(second, "e5").contains(warning) and read_file("g") == "{deal_3}e5\na1\n"
  })
}

test "a game whose last move can't be written stays open, and can be saved elsewhere"
    with scenarios {
  with_tool(() => {
    moves = first_24_cells + "\n"
    (second, left, verdict) = each(
      ("human", "f4\n", "Player 1 wins, 20 to 19."),
      ("computer", "e4\nf4\n", "Computer wins, 29 to 20."),
    )

    so_far = deal_3.replace("computer", second) + moves.trim_suffix(left)
    write_file("g", so_far)
    process = left_at_prompt("--game g")
    write_file("g", so_far + "\n")
    expect answer_to(process, left.lines()[0])
      .ends_with("\n{verdict}\n{warning}{how_to_keep}{study_prompt}")

    expect answer_to(process, "save g") == warning + study_prompt
    expect answer_to(process, "save h") == "Saving to h.\n{study_prompt}"
    process.type_text("quit\n")
    expect process.wait_for_exit(1s) == 0 and read_file("g") == so_far + "\n"
    expect run_command("--game h").stdout.ends_with("\n{verdict}\n{study_prompt}")
  })
}

// Play goes on after a disk's error, which this check would count as a loss, so those errors are
// tried in game_file.tests.
test "a kill or a power cut leaves the file with a move or without it" with scenarios {
  with_tool(() => {
    write_file("g", deal_3.replace("computer", "human"))

    // Resuming only reads, so it doesn't sync a move that a killed run wrote but never showed.
    check_all_or_nothing("--game g", input: "e3\n", except: [:error], second_run_lasts: false)
  })
}

test "a level that's typed before any move gives the same game and file as --level" with scenarios {
  with_tool(() => {
    (other, level) = each(("hard", "easy"), ("easy", "normal"))
    cells = first_24_cells + "\ne5\n"
    started = run_command("--deal 2 --level {level} --game started", input: cells).stdout
    changed =
      run_command("--deal 2 --level {other} --game changed", input: "level {level}\n{cells}").stdout

    prompt = "Player, turn 1 of 12: where does your ruby () go?\n"
    expect changed.replace("The level is now {level}.\n{prompt}", "") == started
    expect started.count(" plays ") == 24 and read_file("changed") == read_file("started")
  })
}

test "a game resumes at the level that was set last, which --level has to agree with"
    with scenarios {
  with_tool(() => {
    _ = run_command("--deal 3 --level normal --game g", input: "e5\nlevel easy\n")
    expect run_command("--game g {each("", "--level easy")}", input: "level\n").stdout
      .contains("The level is easy.")
    expect run_command("--game g --level normal").exit_code == 2
  })
}

test "the command that began a game is told the level that it has now" with scenarios {
  with_tool(() => {
    arguments = "--deal 3 --level normal --game m.txt"
    _ = run_command(arguments, input: "e3\nlevel easy\nquit\n")
    saved = read_file("m.txt")
    expect run_command(arguments) == CommandResult {
      exit_code: 2,
      stderr: "beads: the saved game has level easy. To resume it, leave out --level.\n",
    }

    expect run_command("--level normal --first human --deal 4 --game m.txt").stderr
      == "beads: the saved game has deal 3 and level easy. To resume it, leave out --deal and --level.\n"
    expect read_file("m.txt") == saved
  })
}

test "for any options, an error says only what the file holds, and its advice works" (
  saved: Setup,
  deal: Int?,
  first: Controller?,
  second: Controller?,
  level: Level?,
) with scenarios {
  with_tool(() => {
    var contents = "", given = "", agreeing = "", held = List<Text>(), to_drop = List<Text>()
    for (name, value, option) in [
      ("deal", "{saved.deal}", deal.map(number => "{number}")),
      ("first", "{saved.first.name}", first.map(kind => "{kind.name}")),
      ("second", "{saved.second.name}", second.map(kind => "{kind.name}")),
      ("level", "{saved.level.name}", level.map(choice => "{choice.name}")),
    ] {
      contents.add("{name} {value}\n")
      choice = option else continue
      given = "--{name} {choice} {given}"  // This is the opposite order to the file's.
      if choice == value {
        agreeing.add(" --{name} {choice}")
      } else {
        held.push("{name} {value}")
        to_drop.push("--{name}")
      }
    }

    // The game is finished, so that resuming it leaves the computer nothing to work out.
    contents.add(first_24_cells)
    write_file("g", contents)
    if not held.is_empty() {
      advice = "To resume it, leave out {to_drop.join(" and ")}."
      expect run_command("{given}--game g") == CommandResult {
        exit_code: 2,
        stderr: "beads: the saved game has {held.join(" and ")}. {advice}\n",
      }
    }

    expect run_command("--game g{agreeing}").stdout.contains("Resumed after 24 moves.")
    expect read_file("g") == contents
  })
}

// The name of each file on the disk, byte for byte.
fn file_names() -> List<List<u8>> {
  main_host().edit_disk(disk => disk.files.keys()).filter_map(name => system.encode_file_name(name))
}

test "save refuses a name in Latin-1, or one with an arrow key in it" with scenarios {
  with_tool(() => {
    name = each(concat(["caf", [0xe9]]), concat(["mi\u{1b}[Dne"]))
    printed = run_command("--deal 3", input: concat(["save ", name, "\n"])).stdout
    expect printed.lines().last_items(3)[0] == "Can't save under that name."
    expect file_names().is_empty()
  })
}

// Either a file gets exactly this name, or the player is told why not, and there's no file.
fn check_save(name: [u8]) {
  printed = run_command("--deal 3", input: concat(["save ", name, " \n"])).stdout
  answer = printed.lines().last_items(3)[0]
  text = name.utf8() else "\u{fffd}"
  if text.char_list().any(char => Int(char) is 0..=0x1f | 0x7f..=0x9f | 0xfffd) {
    expect answer == "Can't save under that name." and file_names().is_empty()
  } else if text.contains("/") or text is "." | ".." {
    expect answer == "Can't save to {text}." and file_names().is_empty()
  } else {
    expect answer == "Saving to {text}." and file_names() == [copy name]
  }
}

// In a Path, the characters from U+10FE80 to U+10FEFF stand for single bytes.
type NamePart = byte(u8) | char(Char) | near_escapes(u8)
type NameParts = List<NamePart> where 1 <= it.size <= 4

fn NamePart.spell(self) -> List<u8> {
  match self {
    :byte(byte) => [byte]
    :char(char) => concat(["{char}"])
    :near_escapes(low) => concat([[0xf4, 0x8f, 0xb8 + low / 64, 0x80 + low % 64]])
  }
}

fn is_one_word(name: [u8]) -> Bool { not name.any(byte => byte is ' ' | '\t' | '\n') }

test "any name is either refused or becomes the file's, byte for byte" (parts: NameParts)
    with scenarios {
  name = parts.flat_map(part => part.spell())
  if is_one_word(name) { with_tool(() => check_save(name)) }
}

test "each of the first 256 characters is judged wherever it stands in a name" with scenarios {
  char = Char(u8(each(0..256)))
  name = each("{char}a", "a{char}b", "a{char}")
  if is_one_word(name) { with_tool(() => check_save(name)) }
}
