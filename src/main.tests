// Runs the real main on a simulated machine, for the tests in end_to_end/.
import server/scenarios { HostProcess, becomes_true, start_command }

pub fn with_tool(scene: fn()) { scenarios.run(main, autostart: false, scene) }

pub const warning = "Can't save to g.\n"
pub const study_prompt = "Type undo, history or quit.\n"

// Waits for a prompt, and returns all that's been printed after the first `skipped` bytes.
pub fn up_to_prompt(process: HostProcess, skipped: Size) -> Text {
  prompts = [" go?\n", study_prompt]
  expect becomes_true(
    1s,
    () => prompts.any(prompt => process.stdout()[skipped..].ends_with(prompt)),
  )
  copy process.stdout()[skipped..]
}

pub fn left_at_prompt(arguments: Str) -> HostProcess {
  process = start_command(arguments)
  _ = up_to_prompt(process, 0)
  process
}

pub fn answer_to(process: HostProcess, line: Str) -> Text {
  printed = process.stdout().size
  process.type_text("{line}\n")
  up_to_prompt(process, printed)
}
