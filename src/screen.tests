test "a screen that has fallen far behind keeps the newest messages" with Unshown = new_queue() {
  for number in 0..=1000 { show(["{number}"]) }
  expect queue.drain(unshown).map(text => text.trim().to_int())
    == List.filled_by(1000, at => some(at + 1))
}
