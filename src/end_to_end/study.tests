// Studying a game whose ending couldn't be written.
import server/scenarios { read_file, run_command, write_file }
import ../fixtures { deal_3, first_24_cells }
import ../main { answer_to, left_at_prompt, study_prompt, warning, with_tool }

const how_to_keep = "Type save NAME to keep this game.\n"

test "a game whose last move can't be written stays open, and can be saved elsewhere"
    with scenarios {
  with_tool(() => {
    moves = first_24_cells + "\n"
    (second, left, verdict) = each(
      ("human", "f4\n", "Player 1 wins, 20 to 19."),
      ("computer", "e4\nf4\n", "Computer wins, 29 to 20."),
    )

    so_far = deal_3.replace("computer", second) + moves.trim_suffix(left)
    write_file("g", so_far)
    process = left_at_prompt("--game g")
    write_file("g", so_far + "\n")
    expect answer_to(process, left.lines()[0])
      .ends_with("\n{verdict}\n{warning}{how_to_keep}{study_prompt}")

    expect answer_to(process, "save g") == warning + study_prompt
    expect answer_to(process, "save h") == "Saving to h.\n{study_prompt}"
    process.type_text("quit\n")
    expect process.wait_for_exit(1s) == 0 and read_file("g") == so_far + "\n"
    expect run_command("--game h").stdout.ends_with("\n{verdict}\n{study_prompt}")
  })
}
