// The demons that have doors, each with its tape, its orders and its account.
import icons { Icon }
import ../rules/demon { Duty, Name, Orders, Rule, Square, tape_length }
import ../rules/lattice { Cell }
import ./session
import ./timetable { Timetable }
import ./wording

pub view Roster() {
  live doors = session.current.hall.plan.doors().sorted_by(((_, door)) => Int(door.keeper))

  <section class="roster" aria-label="The demons">
    <h2>"Demons"<small class="muted">"{@doors.size} of {Name.all.size} have doors"</small></h2>
    if @doors.is_empty() {
      <p>"Draw a room round the swan, and then put doors in its wall."</p>
    }
    <ul>
      for (site, door) in @doors key door.keeper { <Keeper name={door.keeper} site={site}/> }
    </ul>
  </section>
}

table icon_of(duty: Duty) -> icons.Drawing {
  :working    => icons.eye
  :asleep     => icons.moon
  :bolted     => icons.lock
  :walled_off => icons.brick_wall
}

view Keeper(name: Name, site: Cell) {
  keeper = session.current.hall.fixtures.demon(name)
  (orders, duty) =
    (keeper.orders(), session.current.hall.duty_of(name, site, session.current.hour()))

  <li class={duty.name} class.full={keeper.is_full()}>
    <b>{name.title}</b>
    <select
      aria-label="{name.title}'s rule"
      value={keeper.rule}
      on.change={session.instruct(name, Orders { ..orders, rule: value })}
    >
      for rule in Rule.all { <option value={rule.name}>{rule.title}</option> }
    </select>
    <button
      class="ghost icon small"
      aria-label="Turn {name.title}'s door around"
      data-tip="Turn the door around"
      on.click={session.turn_door(name)}
    >
      <Icon name={icons.arrow_left_right}/>
    </button>
    <button
      class="ghost icon small"
      aria-label="Wipe {name.title}'s tape whenever it's full"
      data-tip="Wipe the tape whenever it's full"
      aria-pressed={keeper.wipes_when_full}
      on.click={session.instruct(name, Orders {
        ..orders,
        wipes_when_full: not orders.wipes_when_full,
      })}
    >
      <Icon name={icons.repeat}/>
    </button>
    <span class="duty"><Icon name={icon_of(duty)}/>{duty.title}</span>
    <Timetable
      name={name}
      given={orders.hours}
      on.set={session.instruct(name, Orders { ..orders, hours: value })}
    />
    <Tape squares={keeper.tape}/>
    <button class="small wipe" aria-label="Wipe {name.title}'s tape" on.click={session.wipe(name)}>
      "Wipe"
    </button>
    <p class="account">{wording.account(keeper.decisions, keeper.carried)}</p>
  </li>
}

view Tape(squares: [Square]) {
  <div class="tape" role="img" aria-label="{squares.size} of {tape_length} squares are used">
    for index in 0..tape_length {
      square = squares.get(index)
      <i
        class.hot={square?.speed == :fast}
        class.cold={square?.speed == :slow}
        class.refused={square?.was_admitted == false}
      ></i>
    }
  </div>
}
