// Resuming by --game, and the files and options that it refuses.
import server/scenarios { CommandResult, read_file, read_file_bytes, run_command, write_file }
import ../computer { Level }
import ../fixtures { deal_3, first_24_cells }
import ../main { with_tool }
import ../setup { Controller, Setup }

test "a resumed game says how many moves it had, and the computer moves if it's due"
    with scenarios {
  with_tool(() => {
    (moves, said, after) = each(
      ("", "Resumed after 0 moves.", ""),
      ("E5", "Resumed after 1 move.", "e5\na1\n"),
      ("E5\nA1", "Resumed after 2 moves.", "E5\nA1"),
    )

    write_file("g", deal_3 + moves)
    lines = run_command("--game g").stdout.lines().map(line => copy line)
    expect lines[0] == "Beads Among Three Mirrors, deal 3" and lines[3] == said
    expect read_file("g") == deal_3 + after
  })
}

test "two computers finish a resumed game as they would have" with scenarios {
  with_tool(() => {
    whole = run_command("--first computer --level easy --deal 7 --game g").stdout
    finished = read_file("g") else panic("the game wasn't written")
    expect finished.lines().size == 4 + 24

    write_file("g", finished.lines()[..4 + each(0, 7, 23)].join("\n"))
    expect whole.ends_with(run_command("--game g").stdout.lines()[4..].join("\n") + "\n")
    expect read_file("g") == finished
  })
}

test "a file that isn't a game is left alone, and its wrong line is named" with scenarios {
  with_tool(() => {
    (contents, message) = each(
      (concat([""]), "line 1: expected deal and a number"),
      (concat(["deal 3\nfirst human\n"]), "line 3: expected second human or second computer"),
      (concat([deal_3, [0xff]]), "line 5: expected a move, such as e3 or turn left"),
      (
        concat([
          "deal 3\nfirst human\nsecond human\nlevel normal\n\ne3\nd2\nturn bottom\nf3\nturn left\nz9\n",
        ]),
        "line 10: expected a move that's allowed",
      ),
    )

    write_file("g", contents)
    expect run_command("--game g") == CommandResult { exit_code: 2, stderr: "beads: {message}\n" }
    expect read_file_bytes("g") == contents
  })
}

test "a file that can't be read or created is an error" with scenarios {
  with_tool(() => {
    write_file("folder/g", deal_3)
    result = run_command("--game {each("folder", "missing/g", "folder/g/g")}")
    expect result.exit_code == 2 and result.stdout == "" and result.stderr.starts_with("beads: ")
  })
}

test "options may repeat the file's settings, and one that differs is named" with scenarios {
  with_tool(() => {
    contents = "deal 3\nfirst computer\nsecond human\nlevel easy\n"
    write_file("g", contents)
    (name, given, held) = each(
      ("deal", "4", "3"),
      ("first", "human", "computer"),
      ("second", "computer", "human"),
      ("level", "normal", "easy"),
    )

    expect run_command("--game g --{name} {given}", input: "e3\n") == CommandResult {
      exit_code: 2,
      stderr: "beads: the saved game has {name} {held}. To resume it, leave out --{name}.\n",
    }

    expect read_file("g") == contents

    same = "--deal 3 --first computer --second human --level easy"
    expect run_command("--game g {same}").exit_code == 0
  })
}

test "for any options, an error says only what the file holds, and its advice works" (
  saved: Setup,
  deal: Int?,
  first: Controller?,
  second: Controller?,
  level: Level?,
) with scenarios {
  with_tool(() => {
    var contents = "", given = "", agreeing = "", held = List<Text>(), to_drop = List<Text>()
    for (name, value, option) in [
      ("deal", "{saved.deal}", deal.map(number => "{number}")),
      ("first", "{saved.first.name}", first.map(kind => "{kind.name}")),
      ("second", "{saved.second.name}", second.map(kind => "{kind.name}")),
      ("level", "{saved.level.name}", level.map(choice => "{choice.name}")),
    ] {
      contents.add("{name} {value}\n")
      choice = option else continue
      given = "--{name} {choice} {given}"  // This is the opposite order to the file's.
      if choice == value {
        agreeing.add(" --{name} {choice}")
      } else {
        held.push("{name} {value}")
        to_drop.push("--{name}")
      }
    }

    // The game is finished, so that resuming it leaves the computer nothing to work out.
    contents.add(first_24_cells)
    write_file("g", contents)
    if not held.is_empty() {
      advice = "To resume it, leave out {to_drop.join(" and ")}."
      expect run_command("{given}--game g") == CommandResult {
        exit_code: 2,
        stderr: "beads: the saved game has {held.join(" and ")}. {advice}\n",
      }
    }

    expect run_command("--game g{agreeing}").stdout.contains("Resumed after 24 moves.")
    expect read_file("g") == contents
  })
}
