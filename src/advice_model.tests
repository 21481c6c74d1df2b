// A slow model of `approvals`, written from README.md and NOTES.md. It tries every reader, and then
// every date, on a plan_model.Group.
import time { Date }
import ./plan_model { Approval, Group, Person, Section }
import ./report_model { length }

// For each of the model's arrivals in all the sections, whether this person could meet its target.
fn timely(person: Person, group: Group, sections: [Section]) -> List<Bool> {
  alone = Group { ..group, readers: [person] }
  sections.flat_map(section => alone.answers(section).map(answer => not answer.in_time.is_empty()))
}

fn approved(person: Person, site: Str, from: Date, through: Date) -> Person {
  Person { ..person, approvals: person.approvals + [Approval { site, from, through }] }
}

// The arrivals that one of the model's answers stands for.
data Slot { section: Size, seconds: Int }

fn slots_of(group: Group, sections: [Section]) -> List<Slot> {
  var slots = List<Slot>()
  for at, section in sections {
    arrivals = Group { ..group, readers: [] }.answers(section).map(answer => answer.arrival)
    for i, arrival in arrivals {
      slots.push(Slot { section: at, seconds: (arrivals.get(i + 1) else arrival + 1) - arrival })
    }
  }

  slots
}

// For each slot, 0 if it's uncovered, 1 if fragile and 2 if covered.
fn levels(slots: [Slot], everyone: [List<Bool>]) -> List<Int> {
  List.filled_by(slots.size, at => min(everyone.count(person => person[at]), 2))
}

fn levels_with(slots: [Slot], everyone: [List<Bool>], id: Size, changed: List<Bool>) -> List<Int> {
  levels(slots, everyone[..id] + [changed] + everyone[id + 1..])
}

fn seconds_at(level: Int, slots: [Slot], found: [Int], section: Size? = none) -> Int {
  var seconds = 0
  for at, slot in slots {
    if found[at] == level and (section is none or section == slot.section) {
      seconds += slot.seconds
    }
  }

  seconds
}

// The lines of one site's block, each as a list of its cells. `sections` are that site's.
pub fn block(group: Group, sections: [Section], extend_only: Bool) -> List<List<Text>> {
  site = sections[0].site.name
  slots = slots_of(group, sections)

  // No drawn target is over two days.
  dates = List.filled_by(7, i => Date.from_day_number(group.period.from.day_number() - 1 + i))
  always =
    group.readers.map(person => timely(approved(person, site, dates[0], dates[6]), group, sections))
  var everyone = group.readers.map(person => timely(person, group, sections))
  var now = levels(slots, everyone)
  totals = [(2, "covered"), (1, "fragile"), (0, "uncovered")].map(
    ((level, word)) => "{word} {length(seconds_at(level, slots, now))}"
  )

  var lines: List<List<Text>> = [[site], [totals.join(", ")]]
  loop {
    var tries = List<(Int, Int, Bool, Size)>()
    for id, person in group.readers {
      is_new = not person.approvals.any(approval => approval.site == site)
      after = levels_with(slots, everyone, id, always[id])
      if after == now or is_new and extend_only { continue }
      tries.push((seconds_at(0, slots, after), seconds_at(1, slots, after), is_new, id))
    }

    (uncovered, fragile, is_new, id) = tries.sorted().first() else break
    person = group.readers[id]
    now = levels_with(slots, everyone, id, always[id])
    through = dates.first_where(date => {
      levels_with(
        slots,
        everyone,
        id,
        timely(approved(person, site, dates[0], date), group, sections),
      ) == now
    }) else panic("the last date will do")

    from = dates.last_where(date => {
      date <= through
        and levels_with(
          slots,
          everyone,
          id,
          timely(approved(person, site, date, through), group, sections),
        ) == now
    }) else panic("the first date will do")

    everyone[id] = timely(approved(person, site, from, through), group, sections)

    if lines.size == 2 {
      lines.push(["reader", "approval", "from", "through", "uncovered left", "fragile left"])
    }

    kind = if is_new { "new" } else { "extend" }
    lines.push([person.name, kind, "{from}", "{through}", length(uncovered), length(fragile)])
  }

  for at, section in sections {
    left = seconds_at(0, slots, now, section: at)
    if left > 0 {
      lines.push(["still uncovered: {section.kind.name}, {section.urgency.name}, {length(left)}"])
    }
  }

  lines
}
