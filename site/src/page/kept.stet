// What the browser keeps of the player's building and stars. Each scene has slots of its own, so
// that one that's damaged, or one that another tab saves, takes no other with it.
import storage
import ../play/banquet { Stars, Verdict }
import ../play/layout { Layout }
import ../play/records { Award }
import ../play/scene { Scene }

live icehouse = storage.slot("layout/icehouse", layout.own(:icehouse))
live divided = storage.slot("layout/divided", layout.own(:divided))
live nested = storage.slot("layout/nested", layout.own(:nested))
live bare = storage.slot("layout/bare", layout.own(:bare))
live chosen = storage.slot("scene", Scene.icehouse)

live icehouse_award = storage.slot("stars/icehouse", Award())
live divided_award = storage.slot("stars/divided", Award())
live nested_award = storage.slot("stars/nested", Award())
live bare_award = storage.slot("stars/bare", Award())

pub fn layout_of(setting: Scene) -> Layout {
  match setting {
    :icehouse => @icehouse.value
    :divided => @divided.value
    :nested => @nested.value
    :bare => @bare.value
  }
}

// A tab that was frozen hasn't heard what the others saved meanwhile.
pub fn catch_up() {
  @icehouse.read_again()
  @divided.read_again()
  @nested.read_again()
  @bare.read_again()
  @icehouse_award.read_again()
  @divided_award.read_again()
  @nested_award.read_again()
  @bare_award.read_again()
}

pub fn save_layout(setting: Scene, built: Layout) {
  match setting {
    :icehouse => @icehouse.set(built)
    :divided => @divided.set(built)
    :nested => @nested.set(built)
    :bare => @bare.set(built)
  }
}

pub fn stars_of(setting: Scene) -> Stars {
  match setting {
    :icehouse => @icehouse_award.value.stars
    :divided => @divided_award.value.stars
    :nested => @nested_award.value.stars
    :bare => @bare_award.value.stars
  }
}

// This changes the newest saved value, so it can't undo stars that this tab hasn't heard of.
pub fn enter_verdict(setting: Scene, verdict: Verdict) {
  match setting {
    :icehouse => @icehouse_award.change(it => it.enter(verdict))
    :divided => @divided_award.change(it => it.enter(verdict))
    :nested => @nested_award.change(it => it.enter(verdict))
    :bare => @bare_award.change(it => it.enter(verdict))
  }
}

pub fn last_scene() -> Scene { @chosen.value }

pub fn save_scene(setting: Scene) { @chosen.set(setting) }
