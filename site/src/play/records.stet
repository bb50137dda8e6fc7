// The player's best times.
import json { Json }
import ./scene { Scene }

// The most ticks that a swan has lasted in each scene, by the scene's name.
pub type Records { ticks: Map<Text, Int> = Map() }
  // No best time is ever lost or lowered.
  claim every method {
    every name, was in old @ticks { @ticks.get(name) is some(now) and now >= was }
  }

pub Records is Json

pub fn Records.new() -> Records { Records {} }

pub fn Records.best(self, scene: Scene) -> Int? { @ticks.get(scene.name) }

pub fn Records.enter(edit self, scene: Scene, lasted: Int) {
  spec was = (old self).best(scene) else 0
  claim @best(scene) == if lasted > was { lasted } else { was }
  claim every other: Scene { other == scene or @best(other) == (old self).best(other) }

  @ticks[scene.name] = max(@best(scene) else 0, lasted)
}
