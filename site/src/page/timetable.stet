// The lists that set a demon's hours.
import ../rules/demon { Name }
import ../rules/hours { Hour, Hours, Shift }

// `hours` is what a demon is given when the choice is made.
table Choice | title: Str | hours: Hours {
  always     | "Always"   | :always
  not_at_all | "Never"    | :not_at_all
  daily      | "Daily"    | :daily(Shift { from: 6, until: 18 })
}

table choice_of(given: Hours) -> Choice {
  :always     => :always
  :not_at_all => :not_at_all
  :daily(_)   => :daily
}

pub view Timetable(name: Name, given: Hours, on.set: Hours) {
  <div class="timetable">
    <select
      aria-label="{name.title}'s hours"
      value={choice_of(given)}
      on.change={on.set(value.hours)}
    >
      for choice in Choice.all { <option value={choice.name}>{choice.title}</option> }
    </select>
    if given is :daily(shift) {
      <HourList
        label="{name.title} works from"
        chosen={shift.from}
        other_end={shift.until}
        on.choose={on.set(:daily(Shift { ..shift, from: value }))}
      />
      <span aria-hidden="true">"–"</span>
      <HourList
        label="{name.title} works until"
        chosen={shift.until}
        other_end={shift.from}
        on.choose={on.set(:daily(Shift { ..shift, until: value }))}
      />
    }
  </div>
}

// A shift can't start and end at the same hour, so the other end's can't be chosen.
view HourList(label: Str, chosen: Hour, other_end: Hour, on.choose: Hour) {
  <select aria-label={label} value={chosen} on.change={on.choose(value)}>
    for hour in 0..hours.per_day {
      <option value={hour} disabled={hour == other_end}>"{hour.zero_pad(2)}:00"</option>
    }
  </select>
}
