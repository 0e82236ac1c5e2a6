import system { FakeStdout }

test "the demo shows the respaced text and what was given up" {
  var stdout = FakeStdout.new()
  with Console = edit stdout { main() }
  printed = stdout.out.utf8_lossy()
  expect printed.contains("«~Vraiment^?~» demanda M.~Roux, à~10:30.\nLouis~XIV pesait 80~kg~:")
  expect printed.ends_with("\"R. Tolkien\" at byte 133: initial, too_long\n")
}
