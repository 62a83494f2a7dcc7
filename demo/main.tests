import system { FakeLog, FakeStdout }

test "the demo deals two rounds, and its edits begin with the second" {
  var stdout = FakeStdout.new()
  code = with Console = edit stdout, Log = FakeLog.new() { main() }
  expect code == 0

  lines = stdout.out.utf8_lossy().lines().map(line => "{line}")
  expect lines.count(line => line.starts_with("Round 1")) == 6
  expect lines.count(line => line.starts_with("Round 2")) == 7
  expect lines.filter(line => line.starts_with("Round") and line.contains("dog"))
    == ["Round 1: Pet the dog", "Round 2: Feed the dog", "Round 2: Feed the dog"]
  expect lines.filter(line => line.starts_with("Refused")) == [
    "Refused \"Pet the dog\": the round doesn't hold that item",
    "Refused \"Feed the dog\": that item is cooling down for 2 more draws",
  ]
}
