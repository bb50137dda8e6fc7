// What the browser keeps of the player's building. Each scene has a slot of its own, so that a
// layout that's damaged, or one that another tab saves, takes no other with it.
import storage
import ../play/layout { Layout }
import ../play/scene { Scene }

live icehouse = storage.slot("layout/icehouse", layout.own(:icehouse))
live divided = storage.slot("layout/divided", layout.own(:divided))
live nested = storage.slot("layout/nested", layout.own(:nested))
live bare = storage.slot("layout/bare", layout.own(:bare))
live chosen = storage.slot("scene", Scene.icehouse)

pub fn layout_of(setting: Scene) -> Layout {
  match setting {
    :icehouse => @icehouse.value
    :divided => @divided.value
    :nested => @nested.value
    :bare => @bare.value
  }
}

// A tab that was frozen hasn't heard what the others saved meanwhile.
pub fn catch_up() {
  @icehouse.read_again()
  @divided.read_again()
  @nested.read_again()
  @bare.read_again()
}

pub fn save_layout(setting: Scene, built: Layout) {
  match setting {
    :icehouse => @icehouse.set(built)
    :divided => @divided.set(built)
    :nested => @nested.set(built)
    :bare => @bare.set(built)
  }
}

pub fn last_scene() -> Scene { @chosen.value }

pub fn save_scene(setting: Scene) { @chosen.set(setting) }
