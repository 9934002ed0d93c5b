// A chart of how much bare floor there is around each place on the plain.
import shading { Vec2, vec2 }
import ./footprint { Disc }
import ./plain

const cell_size: F32 = 0.5
const columns = 320
const rows = 200

// A reading is within this many meters of the truth, since that's half of a cell's diagonal.
pub const error: F32 = cell_size * 0.71

// The cells come in rows, from the north.
pub type Room { cells: List<F32> } where cells.size == columns * rows

// Only distances up to `horizon` are charted. A longer one may read as longer still.
pub fn Room.among(taken: [Disc], horizon: F32) -> Room {
  var cells = List.filled(columns * rows, F32.max_value())
  for disc in taken {
    reach = disc.radius + horizon
    for row in row_at(disc.at.y - reach)..=row_at(disc.at.y + reach) {
      south = (F32(row) + 0.5) * cell_size - disc.at.y
      for column in column_at(disc.at.x - reach)..=column_at(disc.at.x + reach) {
        east = (F32(column) + 0.5) * cell_size - disc.at.x
        distance = (east * east + south * south).sqrt() - disc.radius
        if distance < cells[row * columns + column] { cells[row * columns + column] = distance }
      }
    }
  }

  Room { cells }
}

// In meters to the nearest disc or to the plain's edge, and negative on a disc or off the plain.
pub fn Room.around(self, place: Vec2) -> F32 {
  to_edge = min(min(place.x, plain.size.x - place.x), min(place.y, plain.size.y - place.y))
  min(to_edge, @cells[row_at(place.y) * columns + column_at(place.x)])
}

fn column_at(x: F32) -> Int { (x / cell_size).to_int_clamped(0, columns - 1) }

fn row_at(y: F32) -> Int { (y / cell_size).to_int_clamped(0, rows - 1) }
