// The player's best times, and most stars.
import json { Json }
import ./banquet { Stars, Verdict }
import ./scene { Scene }

// The most ticks that a swan has lasted in each scene, by the scene's name.
pub type BestTimes { ticks: Map<Text, Int> = Map() }
  // No best time is ever lost or lowered.
  claim every method {
    every name, was in old @ticks { @ticks.get(name) is some(now) and now >= was }
  }

pub BestTimes is Json

pub fn BestTimes.new() -> BestTimes { BestTimes {} }

pub fn BestTimes.best(self, scene: Scene) -> Int? { @ticks.get(scene.name) }

pub fn BestTimes.enter(edit self, scene: Scene, lasted: Int) {
  spec was = (old self).best(scene) else 0
  claim @best(scene) == if lasted > was { lasted } else { was }
  claim every other: Scene { other == scene or @best(other) == (old self).best(other) }

  @ticks[scene.name] = max(@best(scene) else 0, lasted)
}

// The most stars that any game has earned in one scene.
pub type BestStars { pub readonly stars: Stars = 0 }
  claim every method { @stars >= old @stars }

pub BestStars is Json

pub fn BestStars.new() -> BestStars { BestStars {} }

pub fn BestStars.enter(edit self, verdict: Verdict) {
  claim @stars == if verdict.stars > old @stars { verdict.stars } else { old @stars }

  @stars = max(@stars, verdict.stars)
}
