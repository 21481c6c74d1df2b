import time
import tzdata
import ./clock_model
import ./plan { instant, parse }
import ./sample_plans { edited, example }

test "a timestamp keeps the seconds of its offset" {
  site = parse(edited(example, "America/Chicago", "Africa/Monrovia")).sites[1]
  expect site.timestamp(instant("1971-06-07T00:44:30Z")) == "1971-06-07T00:00:00-00:44:30"
}

fn read_timestamp(printed: Str) -> Int {
  offset = time.TimeOfDay.parse(printed[20..]) else panic("a valid offset")
  sign = if printed[19] == '-' { -1 } else { 1 }
  instant("{printed[..19]}Z") - sign * offset.ms_since_midnight() / 1000
}

test "a timestamp names its own instant, on both sides of every zone's changes up to 2040" {
  harbor = parse(example).sites[0]
  for name in tzdata.names() {
    site = Site { ..harbor, clock: clock_model.clock(name) }
    var at = Moment.from_seconds(instant("2041-01-01T00:00:00Z"))
    loop {
      for second in [at.seconds() - 1, at.seconds()] {
        expect read_timestamp(site.timestamp(second)) == second
      }

      at = site.clock.previous_change(at) else break
    }
  }
}
