// One game: a hall, and the time that has passed in it.
import random { Rng }
import ../rules/demon { Name, Rule }
import ../rules/hall { Hall }
import ../rules/plan { Door }
import ./geometry
import ./scene { Scene }
import ./sky { Sky }
import ./survey { Survey }
import ./weather

pub const ticks_per_second = 10

// The furnace sees to one full tape at each stroke, so a door stands open while it waits its turn.
const ticks_per_stroke = 6

// `lasted` is the number of ticks for which there was any ice.
pub type Game {
  pub readonly scene: Scene,
  pub readonly hall: Hall,
  pub readonly survey: Survey,
  pub readonly ticks: Int = 0,
  pub readonly lasted: Int = 0,
  dice: Rng,
}

pub fn Game.new(scene: Scene, seed: Int) -> Game {
  var dice = random.new(seed)
  opening = scene.hall(edit dice)
  Game { scene, survey: Survey.new(opening), hall: opening, dice }
}

pub fn Game.tick(edit self) {
  @ticks += 1
  if not @hall.fixtures.ice.is_gone() { @lasted = @ticks }
  weather.blow(edit @hall, Sky.at(@ticks), geometry.center_of(@scene.swan), edit @dice)
  @hall.wind_furnace(@scene.work_per_tick)
  if @ticks % ticks_per_stroke == 0 { @wipe_a_full_tape() }
  @hall.step(edit @dice)
  @survey.update(@hall)
}

// The choice is random, so that no demon is always last when work is short.
fn Game.wipe_a_full_tape(edit self) {
  waiting = Name.all.filter(name => {
    keeper = @hall.fixtures.demon(name)
    keeper.is_full() and keeper.wipes_when_full
  })

  if @dice.choice(waiting) is some(name) { _ = @hall.wipe(name) }
}

// ## What the player can do

// The demons that have doors.
pub fn Game.keepers(self) -> List<Name> {
  doors = @hall.plan.doors()
  Name.all.filter(name => doors.any(((_, door)) => door.keeper == name))
}

// Returns false if the furnace has too little work to pay for it.
pub fn Game.wipe(edit self, name: Name) -> Bool { @hall.wipe(name) }

pub fn Game.instruct(edit self, name: Name, rule: Rule, wipes_when_full: Bool) {
  @hall.instruct(name, rule, wipes_when_full)
}

pub fn Game.turn_door(edit self, name: Name) {
  (cell, door) = @hall.plan.doors().first_where(((_, door)) => door.keeper == name) else return
  _ = @hall.build(cell, :door(Door { keeper: name, outside: door.outside.reversed() }))
}
