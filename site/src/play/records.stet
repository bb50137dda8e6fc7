// The player's best times, and most stars.
import json { Json }
import ./banquet { Stars, Verdict }
import ./scene { Scene }

// The most ticks that a swan has lasted in each scene, by the scene's name.
pub type Records { ticks: Map<Text, Int> = Map() }
  // No best time is ever lost or lowered.
  claim every method {
    every name, was in old @ticks { @ticks.get(name) is some(now) and now >= was }
  }

pub Records is Json

pub fn Records.new() -> Records { Records {} }

pub fn Records.best(self, scene: Scene) -> Int? { @ticks.get(scene.name) }

pub fn Records.enter(edit self, scene: Scene, lasted: Int) {
  spec was = (old self).best(scene) else 0
  claim @best(scene) == if lasted > was { lasted } else { was }
  claim every other: Scene { other == scene or @best(other) == (old self).best(other) }

  @ticks[scene.name] = max(@best(scene) else 0, lasted)
}

// The most stars that any game has earned in one scene.
pub type Award { pub readonly stars: Stars = 0 }
  claim every method { @stars >= old @stars }

pub Award is Json

pub fn Award.new() -> Award { Award {} }

pub fn Award.enter(edit self, verdict: Verdict) {
  claim @stars == if verdict.stars > old @stars { verdict.stars } else { old @stars }

  @stars = max(@stars, verdict.stars)
}
