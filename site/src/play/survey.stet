// How warm and how dense the gas is from place to place. A cell holds only a particle or two, so
// the counts are averaged over the last few seconds, and over nearby cells of the same room.
import ../rules/hall { Hall }
import ../rules/lattice { Cell, Heading, cell_count }
import ../rules/plan { Plan }
import ../rules/temperature
import ./rooms { Room }

// How far each tick moves an average toward the latest count, and toward its neighbors' mean.
const freshness: F32 = 0.05
const spread: F32 = 0.9

// The mean number of particles in a cell, and how many of those are fast.
pub data Air { total: F32 = 0, fast: F32 = 0 }
pub Air is vector

pub fn Air.degrees(self) -> F32 { 100 * @fast / max(@total, 0.001) + F32(temperature.coldest) }

// `degrees` is none if the room has been pumped empty.
pub data Reading { key at: Cell, degrees: Int? }

pub type Survey { rooms: List<Room>, pub readonly air: List<Air> } where air.size == cell_count

pub fn Survey.new(of: Hall) -> Survey {
  (found, counts) = (rooms.of_plan(of.plan), count(of))
  var air = List.filled(cell_count, Air {})
  for room in found {
    mean = total_in(room, counts) / F32(room.cells.size)
    for cell in room.cells { air[cell] = mean }
  }

  Survey { rooms: found, air }
}

// Call this when the plan has changed.
pub fn Survey.find_rooms(edit self, floor: Plan) { @rooms = rooms.of_plan(floor) }

// The room that a cell of floor is in.
pub fn Survey.room_of(self, cell: Cell) -> read Room? {
  @rooms.first_where(room => room.cells.has(cell))
}

// Call this at each tick.
pub fn Survey.update(edit self, of: Hall) {
  counts = count(of)
  @air = List.filled_by(cell_count, index => {
    cell = Cell(index)
    blurred = @air[cell] * (1 - spread) + @around(cell, of.plan) * spread
    blurred * (1 - freshness) + counts[cell] * freshness
  })
}

// The mean of a cell's six neighbors. It stands in for any that isn't floor.
fn Survey.around(self, cell: Cell, floor: Plan) -> Air {
  var sum = Air {}
  for heading in Heading.all {
    next = lattice.neighbor(cell, heading) else cell
    sum += @air[if floor.at(next) == :floor { next } else { cell }]
  }

  sum / 6
}

// The temperature of each room that's large enough for a label.
pub fn Survey.readings(self) -> List<Reading> {
  @rooms.filter(room => room.cells.size >= 15).map(room => {
    sum = total_in(room, @air)

    // The sum is an average, which may fall just short of the particles that are there.
    degrees = if sum.total.round() == 0 { none } else { sum.degrees().round().to_int() }
    Reading { at: room.clearing, degrees }
  })
}

fn count(of: Hall) -> List<Air> {
  var counts = List.filled(cell_count, Air {})
  for one in of.particles {
    counts[one.cell] += Air { total: 1, fast: if one.speed == :fast { 1 } else { 0 } }
  }

  counts
}

fn total_in(room: Room, air: [Air]) -> Air {
  var sum = Air {}
  for cell in room.cells { sum += air[cell] }
  sum
}
