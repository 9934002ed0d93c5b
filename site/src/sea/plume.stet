// The smell in the water. Each layer of a whale has its own, so a place has three: x for hide, y
// for flesh and z for bone.
import shading { Vec2, Vec3, floor, vec2, vec3 }
import ../rules/carcass { Layer }
import ../rules/kinds { Smell }
import ./current { Current }

pub const columns = 80
pub const rows = 50
const cell_size: F32 = 2.0

// The share of a smell that fades in a second.
const fading: F32 = 0.04

// How far from a cell, in meters, its water is gathered from, which spreads a plume as it travels.
const stirring: F32 = 0.8

// The cells come in rows, from the north.
pub type Plume { pub readonly cells: List<Vec3> } where cells.size == columns * rows

pub fn Plume.new() -> Plume { Plume { cells: List.filled(columns * rows, Vec3.zero()) } }

pub fn Plume.release(edit self, at: Vec2, amount: Vec3) {
  column = (at.x / cell_size).to_int_clamped(0, columns - 1)
  row = (at.y / cell_size).to_int_clamped(0, rows - 1)
  @cells[row * columns + column] += amount
}

// Each cell takes the smell from the water on both sides of the spot that's just upstream of it.
pub fn Plume.drift(edit self, current: Current, seconds: F32) {
  aside = current.mean().normalize_or_zero().perpendicular() * stirring
  kept = (1.0 - fading * seconds) / 2.0
  @cells = List.filled_by(columns * rows, k => {
    here = vec2(F32(k % columns) + 0.5, F32(k / columns) + 0.5) * cell_size
    upstream = here - current.at(here) * seconds
    (@at(upstream + aside) + @at(upstream - aside)) * kept
  })
}

pub fn Plume.smell(self, layer: Layer, at: Vec2) -> Smell {
  @at(at).component(Int(layer)).to_int_clamped(0, 1_000_000)
}

// A blend of the four nearest cells.
fn Plume.at(self, place: Vec2) -> Vec3 {
  (x, y) = (place.x / cell_size - 0.5, place.y / cell_size - 0.5)
  (column, row) = (floor(x).to_int_clamped(-2, columns), floor(y).to_int_clamped(-2, rows))
  north = @cell(column, row).mix(@cell(column + 1, row), x - floor(x))
  south = @cell(column, row + 1).mix(@cell(column + 1, row + 1), x - floor(x))
  north.mix(south, y - floor(y))
}

// The water beyond the plain is clean.
fn Plume.cell(self, column: Int, row: Int) -> Vec3 {
  if 0 <= column < columns and 0 <= row < rows {
    @cells[row * columns + column]
  } else {
    vec3(0, 0, 0)
  }
}
