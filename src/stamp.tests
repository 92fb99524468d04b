import ./examples { at }

test "setting the clock doesn't change the time that has passed" {
  later = Stamp { ..at("09:00"), wall: at("09:00").wall + each(-5h, 0s, 5h) }
  expect later.since(at("08:00")) == 1h
}

test "after a restart the wall clock decides, unless it says less than the uptime" {
  restarted = Stamp { wall: at("09:00").wall, boot: "second", uptime: 10m }
  expect restarted.since(at("08:00")) == 1h
  expect restarted.since(at("23:00")) == 10m
}
