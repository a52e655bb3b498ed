import system { FakeDisk }
import ./record { Setup }

with Fs, Disk, FileInfo, FileControl = FakeDisk.new()

fn after_moves(count: Size) -> Record {
  setup = Setup { deal: 3, first: :human, second: :human, level: :easy }
  Record { setup, moves: List.filled_by(count, cell => :place(cell)) }
}

fn holds(count: Size) -> Bool { io.read_text("game") == after_moves(count).spell() }

test "a new file never takes the place of another, even an empty one" {
  contents = each("", "Buy more beads.\n", after_moves(0).spell())
  io.save("game", contents)
  expect create("game", "game", after_moves(0)) fails io.Error { reason: :exists, .. }
  expect io.read_text("game") == contents
}

test "a file that something else has changed is left alone, however often it's tried" {
  var file = create("game", "game", after_moves(0))
  file.write(after_moves(1))
  contents = each("", "Buy more beads.\n", after_moves(0).spell(), after_moves(9).spell())
  io.save("game", contents)
  for count in 2..5 {
    file.write(after_moves(count))
    expect file.last_write_failed and io.read_text("game") == contents
  }
}

test "a file that was removed is made again" {
  var file = create("game", "game", after_moves(0))
  io.remove("game")
  file.write(after_moves(1))
  expect not file.last_write_failed and holds(1)
}

test "wherever a write fails, the file is whole, and the next write catches up" {
  var file = create("game", "game", after_moves(0))
  Fs.failing_changes = [each(0..12)]
  file.write(after_moves(1))
  expect holds(1) or (holds(0) and file.last_write_failed)

  Fs.failing_changes = []
  file.write(after_moves(2))
  expect not file.last_write_failed and holds(2)
}

test "wherever the power is cut, the file is whole, and has every write that succeeded" {
  var file = create("game", "game", after_moves(0))
  Disk.power_loss_after = each(0..12)
  file.write(after_moves(1))
  Disk.restart(each(0..10))
  expect holds(1) or (holds(0) and file.last_write_failed)
}

test "wherever the power is cut, a new file is whole or isn't there" {
  Disk.power_loss_after = each(0..12)
  was_created = {
    _ = create("game", "game", after_moves(2))
    true
  } catch _ {
    false
  }

  Disk.restart(each(0..10))
  expect if io.exists("game") { holds(2) } else { not was_created }
}
