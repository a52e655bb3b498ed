// Writing the file, through kills and power cuts, and with two runs that share it.
import server/scenarios { check_all_or_nothing, read_file, start_command, write_file }
import ../fixtures { deal_3 }
import ../main { answer_to, left_at_prompt, up_to_prompt, warning, with_tool }

test "--game writes a new game at once, and has each move by the next prompt" with scenarios {
  with_tool(() => {
    process = left_at_prompt("--deal 3 --game g")
    expect process.stdout().contains("turn 1 of 12")
    expect read_file("g") == deal_3 and not process.stdout().contains("Resumed")
    expect answer_to(process, "e5").contains("turn 2 of 12")
    process.signal(:kill)
    expect read_file("g") == "{deal_3}e5\na1\n"
  })
}

// Play goes on after a disk's error, which this check would count as a loss, so those errors are
// tried in game_file.tests.
test "a kill or a power cut leaves the file with a move or without it" with scenarios {
  with_tool(() => {
    write_file("g", deal_3.replace("computer", "human"))

    // Resuming only reads, so it doesn't sync a move that a killed run wrote but never showed.
    check_all_or_nothing("--game g", input: "e3\n", except: [:error], second_run_lasts: false)
  })
}

test "of two runs that move at once in one file, one keeps it and the other is told"
    with scenarios {
  with_tool(() => {
    two_people = deal_3.replace("computer", "human")
    write_file("g", two_people)
    runs = [start_command("--game g"), start_command("--game g")]
    for run in runs { expect up_to_prompt(run, 0).contains("turn 1 of 12") }
    moves = ["e5\ne4\n", "a1\nb1\n"]
    for at, run in runs { run.type_text(moves[at] + "quit\n") }
    for run in runs { expect run.wait_for_exit(5s) == 0 }

    refusals = runs.map(run => run.stdout().count("Can't save to g."))
    expect refusals.sorted() == [0, 2]
    expect read_file("g") == two_people + moves[if refusals[0] == 0 { 0 } else { 1 }]
  })
}

test "a run that repeats what another has saved is still refused, and the other goes on saving"
    with scenarios {
  with_tool(() => {
    (repeated, next, saved) = each(
      ("e5", "undo", "{deal_3}e5\na1\n"),
      ("e5", "i1", "{deal_3}e5\na1\n"),
      ("level hard", "level easy", deal_3.replace("normal", "hard")),
    )

    (first, second) = (left_at_prompt("--deal 3 --game g"), left_at_prompt("--game g"))
    expect not answer_to(second, repeated).contains(warning)
    for line in [repeated, next] {
      expect answer_to(first, line).contains(warning)
      expect read_file("g") == saved
    }

    expect not answer_to(second, "level normal").contains(warning)
  })
}

test "a refused run stays refused when the other takes its move back" with scenarios {
  with_tool(() => {
    (first, second) = (left_at_prompt("--deal 3 --game g"), left_at_prompt("--game g"))
    _ = answer_to(second, "e5")
    expect answer_to(first, "e3").contains(warning)
    _ = answer_to(second, "undo")
    expect answer_to(first, "e5").contains(warning) and read_file("g") == deal_3
    expect not answer_to(second, "e5").contains(warning) and read_file("g") == "{deal_3}e5\na1\n"
  })
}
