// What happens at each tick of the clock.
part of game

pub const ticks_per_second = 10

// The furnace sees to one full tape at each stroke, so a door stands open while it waits its turn.
const ticks_per_stroke = 6

// The clock moves on first, so the hops that are shown go by the hour that's shown with them.
pub fn Game.tick(edit self) {
  claim @ticks == old @ticks + 1 and (@lasted == @ticks) == not (old self).is_over()
  claim @hall.plan == old @hall.plan
  claim @hall.has_moved_fairly_since(old @hall, @hour())
  claim @hall.has_kept_bolts_since(old @hall, @hour())
  claim @hall.has_counted_heat_since(old @hall)
  claim wipes_only_as_ordered(@hall.fixtures, old @hall.fixtures)

  // The game is judged as it stands when the clock reaches the banquet.
  claim if @ticks == banquet.due and not @is_over() {
    @verdict
      == banquet.judge(@scene, @hall.fixtures.ice.percent_left(), @hall.fixtures.furnace.spent)
  } else {
    @verdict == old @verdict
  }

  // The furnace is wound as far as it has room, and pays for each square that's wiped.
  spec was = old @hall.fixtures.furnace
  claim @hall.fixtures.furnace.supplied()
    == was.supplied() + min(Int(@scene.work_per_tick), furnace.capacity - was.energy())

  if not @is_over() { @lasted += 1 }
  @ticks += 1
  swan_at = geometry.center_of(@scene.swan)
  weather.blow(edit @hall, Sky.at(@ticks), swan_at, edit @dice)
  if @candle is some(flame) { weather.burn(edit @hall, flame, swan_at) }
  @hall.wind_furnace(@scene.work_per_tick)
  if @ticks % ticks_per_stroke == 0 { @wipe_a_full_tape() }
  @hall.step(@hour(), edit @dice)
  @survey.update(@hall)
  if @ticks == banquet.due and not @is_over() { @verdict = judge_now(@scene, @hall.fixtures) }
}

// A tape loses nothing, unless it was full and the player had asked for it to be wiped.
spec fn wipes_only_as_ordered(now: Fixtures, earlier: Fixtures) -> Bool {
  every name: Name {
    (keeper, was) = (now.demon(name), earlier.demon(name))
    keeper.remembers(was)
      or (was.is_full() and was.wipes_when_full and keeper.wiped == was.wiped + demon.tape_length)
  }
}

// The choice is random, so that no demon is always last when work is short. The order of a demon
// that has no door waits until it has one.
fn Game.wipe_a_full_tape(edit self) {
  claim wipes_only_as_ordered(@hall.fixtures, old @hall.fixtures)

  // While a demon that has a door is waiting, and there's work to pay for it, no turn is wasted.
  spec was = old @hall.fixtures
  claim every name: Name {
    is_waiting = was.demon(name).is_full() and was.demon(name).wipes_when_full
    if is_waiting and @hall.plan.gives_door_to(name) and was.can_pay_to_wipe(name) {
      @hall.fixtures.furnace.spent == was.furnace.spent + demon.tape_length
    }
  }

  waiting = @keepers().filter(name => {
    keeper = @hall.fixtures.demon(name)
    keeper.is_full() and keeper.wipes_when_full
  })

  if @dice.choice(waiting) is some(name) { _ = @hall.wipe(name) }
}
