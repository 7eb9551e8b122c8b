import system { FakeStdout }

fn code_for(milliseconds: [Int]) -> u8 {
  var report = Report.new(), stdout = FakeStdout.new()
  samples = Samples { times: milliseconds.map(ms => Duration.from_ms(ms)) }
  with Console = edit stdout { report.add_typical("query", 5ms, samples) }
  report.exit_code()
}

test "a benchmark fails just if its median reaches the limit" {
  expect code_for([90, 1, 4]) == 0
  expect code_for([5, 1, 5]) == 1
}
