// All that the player builds and orders in a scene, which outlasts a game.
import json { Json }
import ../rules/demon { Name, Orders }
import ../rules/fixtures { Fixtures }
import ../rules/lattice { Cell, cell_count }
import ../rules/plan { Plan }
import ./scene { Scene }

// It has every demon's orders, whether or not that demon has a door.
pub data Layout { plan: Plan, orders: List<Orders> } where orders.size == Name.all.size

pub Layout is Json

pub fn Layout.new(floor: Plan, kept: Fixtures) -> Layout {
  claim result.plan == floor and result.has_orders_of(kept)

  Layout { plan: floor, orders: Name.all.map(name => kept.demon(name).orders()) }
}

// The one that a scene comes with.
pub fn own(setting: Scene) -> Layout { Layout(setting.plan(), Fixtures()) }

pub fn Layout.orders_for(self, name: Name) -> Orders { @orders[Int(name)] }

pub spec fn Layout.has_orders_of(self, kept: Fixtures) -> Bool {
  every name: Name { @orders_for(name) == kept.demon(name).orders() }
}

// Whether a game can begin on this, in a scene whose own plan is `original`. What was saved may
// have been damaged, or written by hand.
pub fn Layout.fits(self, original: Plan) -> Bool {
  claim result
    == (@plan.gives_no_demon_two_doors()
      and @plan.has_permanent_tiles_of(original)
      and any cell: Cell { @plan.at(cell) == :floor })

  var has_floor = false, keepers = List<Name>()
  for cell in 0..cell_count {
    invariant has_floor == any done: Cell { done < cell and @plan.at(done) == :floor }
    invariant every name in keepers {
      any done: Cell {
        done < cell and @plan.at(done) is :door(seen) and seen.keeper == name
      }
    }

    invariant every here: Cell {
      every there: Cell {
        if here < there < cell and @plan.at(here) is :door(a) and @plan.at(there) is :door(b) {
          a.keeper != b.keeper
        }
      }
    }

    (tile, was) = (@plan.at(cell), original.at(cell))
    if tile != was and (tile.is_permanent() or was.is_permanent()) { return false }
    if tile == :floor { has_floor = true }
    :door(door) = tile else continue
    if keepers.has(door.keeper) { return false }
    keepers.push(door.keeper)
  }

  has_floor
}
