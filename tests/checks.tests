import tasks

test "a job may take five seconds, and no longer" {
  (answer, elapsed) = timed(() => {
    _ = tasks.sleep(5s + 1ms)
    7
  })

  expect answer == 7
  expect check_time("sleeping", elapsed) fails Broken { .. }
  expect check_time("sleeping", 5s) succeeds
}
