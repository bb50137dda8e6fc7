// All that the browser keeps: the scene that was last chosen, and each scene's layout, stars and
// best time. A scene's layout and its stars have slots of their own, so that one that's damaged, or
// one that another tab saves, takes no other with it.
//
// The keys are written out in full, so that `stet check` can tell if one of them is ever lost.
import storage
import ../play/banquet { Stars, Verdict }
import ../play/bests { BestStars, BestTimes }
import ../play/layout { Layout }
import ../play/scene { Scene }

live chosen = storage.slot("scene", Scene.icehouse)

// The best times of all four scenes share one slot.
live times = storage.slot("records", BestTimes())

live icehouse_layout = storage.slot("layout/icehouse", layout.own(:icehouse))
live divided_layout = storage.slot("layout/divided", layout.own(:divided))
live nested_layout = storage.slot("layout/nested", layout.own(:nested))
live bare_layout = storage.slot("layout/bare", layout.own(:bare))

live icehouse_stars = storage.slot("stars/icehouse", BestStars())
live divided_stars = storage.slot("stars/divided", BestStars())
live nested_stars = storage.slot("stars/nested", BestStars())
live bare_stars = storage.slot("stars/bare", BestStars())

pub fn last_scene() -> Scene { @chosen.value }

pub fn save_scene(setting: Scene) { @chosen.set(setting) }

pub fn layout_of(setting: Scene) -> Layout { look_up(setting, (built, _) => built) }

// This names its slots itself. If they were passed on, as `send` passes them, the prover would have
// to allow for handlers that they don't have, and couldn't prove the claims about Undo.
pub fn save_layout(setting: Scene, built: Layout) {
  match setting {
    :icehouse => @icehouse_layout.set(built)
    :divided => @divided_layout.set(built)
    :nested => @nested_layout.set(built)
    :bare => @bare_layout.set(built)
  }
}

pub fn stars_of(setting: Scene) -> Stars { look_up(setting, (_, best) => best.stars) }

pub fn best_time_of(setting: Scene) -> Int? { @times.value.best(setting) }

// These two change the newest saved value, so they can't undo a best that this tab hasn't heard of.
pub fn enter_verdict(setting: Scene, verdict: Verdict) { send(setting, :enter(verdict)) }

pub fn enter_time(setting: Scene, lasted: Int) { @times.change(it => it.enter(setting, lasted)) }

// A tab that was frozen hasn't heard what layouts and stars the others saved meanwhile.
pub fn catch_up() {
  for setting in Scene.all { send(setting, :read_again) }
}

// ## Finding a scene's slots
// Stet lets no slot be returned, or put in a list. So these two find them for the functions above.

fn look_up<R: Owned>(setting: Scene, pick: fn(Layout, BestStars) -> R) -> R {
  match setting {
    :icehouse => pick(@icehouse_layout.value, @icehouse_stars.value)
    :divided => pick(@divided_layout.value, @divided_stars.value)
    :nested => pick(@nested_layout.value, @nested_stars.value)
    :bare => pick(@bare_layout.value, @bare_stars.value)
  }
}

type Request = enter(Verdict) | read_again

fn send(setting: Scene, request: Request) {
  match setting {
    :icehouse => carry_out(request, @icehouse_layout, @icehouse_stars)
    :divided => carry_out(request, @divided_layout, @divided_stars)
    :nested => carry_out(request, @nested_layout, @nested_stars)
    :bare => carry_out(request, @bare_layout, @bare_stars)
  }
}

fn carry_out(
  request: Request,
  layout_slot: storage.slot<Layout>,
  stars_slot: storage.slot<BestStars>,
) {
  match request {
    :enter(verdict) => stars_slot.change(it => it.enter(verdict))
    :read_again => {
      layout_slot.read_again()
      stars_slot.read_again()
    }
  }
}
