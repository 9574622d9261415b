import system { FakeLog, FakeStdout }

test "the demo converts to three styles, and explains why two are refused" {
  var stdout = FakeStdout.new()
  code = with Console = edit stdout, Log = FakeLog.new() { main() }
  lines = stdout.out.utf8_lossy().lines().map(line => Text(line.trim()))
  expect code == 0 and lines.count(line => line.starts_with("[")) == 3
  expect lines.filter_map(line => line.strip_prefix("the target style is refused: ")) == [
    `Method.card may have a field "type", which its tag would overwrite`,
    `{"cents":0,"by":null} fits both Payment.charge and Payment.refund`,
  ]
}
