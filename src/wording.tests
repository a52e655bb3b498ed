import ./session { all_ruby }

test "help prints the rules and then the prompt" {
  var session = all_ruby()
  expect session.respond("help").join("\n")
    == "{help_text.trim_end()}\nPlayer 1, turn 1 of 12: where does your ruby () go?"
}

expect help_text.lines().all(line => line.size <= 80)
