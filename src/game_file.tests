import system { FakeDisk }
import ./setup { Setup }

with Fs, Disk, FileInfo, FileControl = FakeDisk.new()

fn after_moves(count: Size) -> Record {
  setup = Setup { deal: 3, first: :human, second: :human, level: :easy }
  Record { setup, moves: List.filled_by(count, cell => :place(cell)) }
}

fn on_disk() -> Text? {
  if io.exists("game") { io.read_text("game") } else { none }
}

fn holds(count: Size) -> Bool { on_disk() == after_moves(count).spell() }

test "a new file never takes the place of another, even an empty one" {
  contents = each("", "Buy more beads.\n", after_moves(0).spell())
  io.save("game", contents)
  expect create("game", "game", after_moves(0)) fails io.Error { reason: :exists, .. }
  expect io.read_text("game") == contents
}

test "a file that something else has changed is left alone, however often it's tried" {
  var file = create("game", "game", after_moves(0))
  file.write(after_moves(1))
  contents = each("", "Buy more beads.\n", after_moves(0).spell(), after_moves(9).spell())
  io.save("game", contents)
  for count in 2..5 {
    file.write(after_moves(count))
    expect file.last_write_failed and io.read_text("game") == contents
  }
}

test "a file that was removed is made again" {
  var file = create("game", "game", after_moves(0))
  io.remove("game")
  file.write(after_moves(1))
  expect not file.last_write_failed and holds(1)
}

test "wherever a write fails, the file is whole, and the next write catches up" {
  var file = create("game", "game", after_moves(0))
  Fs.failing_changes = [each(0..12)]
  file.write(after_moves(1))
  expect holds(1) or (holds(0) and file.last_write_failed)

  Fs.failing_changes = []
  file.write(after_moves(2))
  expect not file.last_write_failed and holds(2)
}

test "wherever the power is cut, the file is whole, and has every write that succeeded" {
  var file = create("game", "game", after_moves(0))
  Disk.power_loss_after = each(0..12)
  file.write(after_moves(1))
  Disk.restart(each(0..10))
  expect holds(1) or (holds(0) and file.last_write_failed)
}

test "wherever the power is cut, a new file is whole or isn't there" {
  Disk.power_loss_after = each(0..12)
  was_created = {
    _ = create("game", "game", after_moves(2))
    true
  } catch _ {
    false
  }

  Disk.restart(each(0..10))
  expect if io.exists("game") { holds(2) } else { not was_created }
}

// With so few games, two runs often write the same one.
type Count = Int where 0 <= it <= 2
type Run = Int where 0 <= it <= 1
type Call = Int where 0 <= it < 40  // A write makes fewer calls to the disk than this.
type Step = write(Run, Count) | write_with_error(Run, Count, Call) | remove

test "no run replaces what another saved, and a run that nobody has crossed goes on saving" (
  steps: List<Step>,
) {
  first = create("game", "game", after_moves(0))
  (second, _) = open("game", "game") else panic("the game wasn't written")
  var files = [first, second], last_saved = [on_disk(), on_disk()]

  // A run is crossed if it tries to write over another's game. A disk error may keep it from
  // finding out, so only a write without one is sure to be refused.
  var was_crossed = [false, false], was_refused = [false, false]
  for step in steps {
    (run, count, failing_calls) = match step {
      :write(run, count) => (run, count, List<Int>())
      :write_with_error(run, count, call) => (run, count, List.filled(1, Int(call)))
      :remove => {
        io.remove("game")
        continue
      }
    }

    before = on_disk()
    Fs.failing_calls = failing_calls
    files[run].write(after_moves(count))
    Fs.failing_calls = []
    has_warned = files[run].last_write_failed
    expect holds(count) or (on_disk() == before and has_warned)

    if before is not none and (before != last_saved[run] or was_refused[run]) {
      expect has_warned and on_disk() == before
      was_crossed[run] = true
      if failing_calls.is_empty() { was_refused[run] = true }
    } else if failing_calls.is_empty() and (before is none or not was_crossed[run]) {
      expect not has_warned
    }

    if not has_warned or on_disk() != before {
      last_saved[run] = on_disk()
      was_crossed[run] = false
      was_refused[run] = false
    }
  }
}

test "a write that never reached the disk isn't mistaken for another run's" {
  var file = create("game", "game", after_moves(0))

  // A second error may hide what became of the write.
  Fs.failing_calls = [each(0..40), each(0..40)]
  file.write(after_moves(1))
  Fs.failing_calls = []
  if holds(1) { return }

  io.save("game", after_moves(1).spell())
  file.write(after_moves(2))
  expect file.last_write_failed and holds(1)
}
