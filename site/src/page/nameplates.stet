// Where the demons' names go. Each touches its own door's tape, on a side where it's in the clear.
import shading { Vec2, vec2 }
import ../draw/doors { tape_radius }
import ../play/geometry { center_of }
import ../rules/demon { Name }
import ../rules/lattice { Cell }
import ../rules/plan { Plan }

// A plate is this far from its door, which leaves room for its pointer and a demon's head.
const reach: F32 = 2.85

// Labels keep their size as the hall shrinks, as far as a phone's. These scales say how much of it
// they then cover.
const phone: F32 = 1
const wide: F32 = 0.55

// Half the size of what a name shouldn't hide. A reading's is for a phone.
const reading_size = vec2(2.4, 1.1)
const tape_size = vec2(tape_radius, tape_radius)
const swan_size = vec2(3.5, 3.5)

pub table Side | away: Vec2 {
  above        | vec2(0, -1)
  below        | vec2(0, 1)
  left         | vec2(-1, 0)
  right        | vec2(1, 0)
}

pub data Plate { key name: Name, door_at: Vec2, side: Side }

// `half` is half of its width and height.
data Patch { center: Vec2, half: Vec2 }

// The middle of the edge that faces the door.
pub fn Plate.anchor(self) -> Vec2 { @door_at + @side.away * reach }

fn Plate.patch(self, scale: F32) -> Patch {
  half = vec2(F32(@name.title.char_count()) * 0.45 + 0.8, 1.15) * scale
  Patch { center: @anchor() + @side.away * half, half }
}

fn Patch.overlap(self, other: Patch) -> F32 {
  low = (@center - @half).max(other.center - other.half)
  high = (@center + @half).min(other.center + other.half)
  max(high.x - low.x, 0) * max(high.y - low.y, 0)
}

fn Patch.is_in_view(self) -> Bool {
  view = geometry.view
  spill = (@center - view.top_left - view.size / 2).abs() + @half - view.size / 2
  spill.x <= 0 and spill.y <= 0
}

// `readings` are the cells that show a room's temperature.
pub fn of_plan(floor: Plan, swan: Cell, readings: [Cell]) -> List<Plate> {
  sites = floor.doors()
  sights = sites.map(((cell, _)) => Patch { center: center_of(cell), half: tape_size })
    + [Patch { center: center_of(swan), half: swan_size }]
  var plates = List<Plate>()
  for (cell, door) in sites {
    choices = sides_for(doors.outward_from(floor, cell, door))
      .map(side => Plate { name: door.keeper, door_at: center_of(cell), side })
      .filter(plate => plate.patch(phone).is_in_view())

    // A clash that shows on a wide screen is worse than one that shows only on a phone.
    best = choices.min_by(
      plate => [wide, phone].map(scale => clash(plate, sights, readings, plates, scale))
    )
    plates.push(best else panic("some side of a door faces the middle of the hall"))
  }

  plates
}

// The best comes first. A name is wider than it's high, so it's nearer its door above or below it.
fn sides_for(outward: Vec2) -> List<Side> {
  upright: List<Side> = if outward.y > 0 { [:below, :above] } else { [:above, :below] }
  level: List<Side> = if outward.x < 0 { [:left, :right] } else { [:right, :left] }
  [upright[0], level[0], upright[1], level[1]]
}

// How much this plate would hide, in hundredths of a square unit.
fn clash(plate: Plate, sights: [Patch], readings: [Cell], earlier: [Plate], scale: F32) -> Int {
  labels = readings.map(cell => Patch { center: center_of(cell), half: reading_size * scale })
    + earlier.map(other => other.patch(scale))
  (labels + sights).sum(
    other => (plate.patch(scale).overlap(other) * 100).to_int_clamped(0, 100_000)
  )
}
