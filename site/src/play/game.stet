// One game: a hall, and the time that has passed in it.
import random { Rng }
import ../rules/hall { Hall }
import ./scene { Scene }
import ./survey { Survey }

pub const ticks_per_second = 10

pub type Game {
  pub readonly scene: Scene,
  pub hall: Hall,
  pub readonly survey: Survey,
  pub readonly ticks: Int = 0,
  dice: Rng,
}

pub fn Game.new(scene: Scene, seed: Int) -> Game {
  var dice = random.new(seed)
  opening = scene.hall(edit dice)
  Game { scene, survey: Survey.new(opening), hall: opening, dice }
}

pub fn Game.tick(edit self) {
  @ticks += 1
  @hall.step(edit @dice)
  @survey.update(@hall)
}
