// The furnace, which pays for forgetting. It stores work, and wiping a square of tape turns one
// unit of that work into heat. The heat takes up room until the gas has carried it off.
import ./demon { Demon }
import ./particle { Speed, quantum }

pub const capacity = 480

// `spent` is all the work that wiping has ever cost.
pub type Furnace {
  pub readonly work: Int = capacity,
  pub readonly heat: Int = 0,
  pub readonly spent: Int = 0,
}
  claim @work >= 0 and @heat >= 0 and @work + @heat <= capacity

pub fn Furnace.new() -> Furnace { Furnace {} }

pub fn Furnace.energy(self) -> Int { @work + @heat }

// All the work that it has ever been given. While this stays the same, each wipe comes out of
// `work`.
pub spec fn Furnace.supplied(self) -> Int { @work + @spent }

// Stores as much of the work as there's room for, and returns how much that was.
pub fn Furnace.wind(edit self, work: u8) -> Int {
  claim result == min(Int(work), capacity - old @energy())
  claim identical(self, Furnace { ..old self, work: old @work + result })

  stored = min(Int(work), capacity - @energy())
  @work += stored
  stored
}

// Wipes a demon's whole tape. It returns false, and does nothing, if there's too little work.
pub fn Furnace.wipe(edit self, edit keeper: Demon) -> Bool {
  spec cost = old keeper.tape.size

  claim result == (old @work >= cost)
  claim if result {
    keeper.tape.is_empty() and @work == old @work - cost and @heat == old @heat + cost
  } else {
    identical(self, old self) and identical(keeper, old keeper)
  }

  claim @spent - old @spent == keeper.wiped - old keeper.wiped
  claim keeper.orders() == (old keeper).orders()

  squares = keeper.tape.size
  if @work < squares { return false }
  keeper.wipe()
  @work -= squares
  @heat += squares
  @spent += squares
  true
}

// The speed at which a particle comes back from touching the furnace.
pub fn Furnace.touch(edit self, speed: Speed) -> Speed {
  claim @heat + result.energy == old @heat + speed.energy
  claim @work == old @work and @spent == old @spent

  if speed == :fast or @heat < quantum { return speed }
  @heat -= quantum
  :fast
}
