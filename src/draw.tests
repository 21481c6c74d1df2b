// Draws parts of a plan at random, for tests. Dates lie close together, so that they often meet.
import random { Rng }
import time { Date, TimeOfDay }
import ./rota { Pattern, Weekday }

pub fn date_near(edit rng: Rng, date: Date, earliest: Int, latest: Int) -> Date {
  Date.from_day_number(date.day_number() + rng.between(earliest, latest))
}

// A time on a quarter of an hour. Half of them are from 23:00 to 04:00, when clocks change.
fn time_of_day(edit rng: Rng) -> TimeOfDay {
  quarters = if rng.chance(0.5) { rng.between(-4, 16).floor_mod(96) } else { rng.below(96) }
  TimeOfDay.from_ms_since_midnight(quarters * 15 * 60 * 1000)
}

pub fn pattern_near(edit rng: Rng, date: Date) -> Pattern {
  from = date_near(edit rng, date, -6, 1)
  start = time_of_day(edit rng)
  end = time_of_day(edit rng)
  fewest_days = if start < end { 0 } else { 1 }
  Pattern {
    from,
    through: date_near(edit rng, from, 0, 14),
    days: if rng.chance(0.3) { rng.sample(Weekday.all, 4) } else { none },
    except: List.filled_by(rng.below(3), _ => date_near(edit rng, date, -3, 3)),
    start,
    end,
    ends_days_later: if rng.chance(0.3) { u32(rng.between(fewest_days, 4)) } else { none },
  }
}
