const start = MonotonicTime.distant_past() + 24h

test "a lasting problem is reported, then every hour, and once more when it's over" {
  var alarm = Alarm.new(15m)
  reports = [0m, 14m, 15m, 74m, 75m].map(after => alarm.update(true, start + after))
  expect reports == [none, none, :alert, none, :alert]
  expect alarm.update(false, start + 76m) == :all_clear
  expect alarm.update(false, start + 77m) is none
}

test "brief problems don't add up" {
  var alarm = Alarm.new(15m)
  expect alarm.update(true, start) is none
  expect alarm.update(false, start + 10m) is none
  expect alarm.update(true, start + 20m) is none
}
