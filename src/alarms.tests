const start = MonotonicTime.distant_past() + 24h

test "a lasting problem is reported, then every hour, and once more when it's over" {
  var alarm = Alarm.new(15m)
  reports = [0m, 14m, 15m, 74m, 75m].map(after => alarm.raise(start + after))
  expect reports == [false, false, true, false, true]
  expect alarm.clear()
  expect not alarm.clear()
}

test "brief problems don't add up" {
  var alarm = Alarm.new(15m)
  expect not alarm.raise(start)
  expect not alarm.clear()
  expect not alarm.raise(start + 20m)
}

test "a hurried alarm reports the problem or its end at once, and then waits its hour again" {
  var alarm = Alarm.new(15m)
  alarm.hurry()
  expect alarm.clear()

  alarm.hurry()
  expect [0m, 59m, 60m].map(after => alarm.raise(start + after)) == [true, false, true]
}
