// Trouble with writing the log or standard output.
import server/scenarios { hour, set_disk_fault, start_command, wait }
import ./helpers { forecast_tonight, moves_logged, with_tool }

test "an entry that can't be written goes out with the next" with scenarios {
  with_tool(() => {
    _ = forecast_tonight([20, 22])
    process = start_command("net forecast log --hours 2")
    wait(1m)
    set_disk_fault(:full)
    wait(hour)
    expect process.stderr().contains("the log is behind")

    set_disk_fault(:ok)
    expect process.wait_for_exit(1h) == 0
    expect moves_logged() == ["50% -> 58%", "58% -> 64%"]
  })
}

test "entries that never reach the log are printed at the end" with scenarios {
  with_tool(() => {
    _ = forecast_tonight([20])
    process = start_command("net forecast log --hours 1")
    wait(1m)
    set_disk_fault(:full)
    expect process.wait_for_exit(1h) == 3 and process.stderr().contains("50% -> 58%")
    set_disk_fault(:ok)
  })
}

test "an entry that can't be written isn't lost when the command is stopped" with scenarios {
  with_tool(() => {
    _ = forecast_tonight([20])
    process = start_command("net forecast log")
    wait(1m)
    set_disk_fault(:full)
    wait(hour)
    process.signal(:int)
    expect process.wait_for_exit(1m) is not none and process.stderr().contains("50% -> 58%")
    set_disk_fault(:ok)
  })
}

test "the night goes on when nothing reads its output" with scenarios {
  with_tool(() => {
    _ = forecast_tonight([20, 22, 24])
    process = start_command("net forecast log --hours 3")
    wait(1m)
    process.close_output()
    expect process.wait_for_exit(3h) == 0
    expect moves_logged() == ["50% -> 58%", "58% -> 64%", "64% -> 69%"]
  })
}
