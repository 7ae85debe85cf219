// Watercolor on a grid of small cells. Water creeps outward through the fibers and carries loose
// pigment with it. It dries fastest at its edge, which draws pigment there and leaves a dark rim.
// This is the page's heavy work, so it runs as Wasm.
import ../rules/point { Point, sheet_size }
import ./fibers
import ./pigment { Color }

pub const cells_across = 540

pub const paper_color = Color { red: 251.0, green: 246.0, blue: 234.0 }

const cell_count = cells_across * cells_across
const cell_width = sheet_size / F64(cells_across)

// No water gets into this many cells along each edge, as if the sheet were taped down.
const taped_cells = 8

const evaporation = 0.0007
const edge_evaporation = 0.0026
const settling = 0.004
const lifting = 0.003
const darkest = 4.0

const no_pigment = Color { red: 0.0, green: 0.0, blue: 0.0 }

// `loose` pigment floats in the water, and `fixed` pigment has settled.
type Cell {
  resistance: F64,
  tooth: F64,
  water: F64 = 0.0,
  loose: Color = no_pigment,
  fixed: Color = no_pigment,
}

// Only the cells that are listed as `wet` can change.
pub unique type Wash { cells: List<Cell>, wet: List<Int>, pixels: List<u8> }

export fn blank_sheet() -> Wash {
  cells =
    List.filled_by(cell_count, index => blank_cell(index % cells_across, index / cells_across))
  var wash = Wash { cells, wet: [], pixels: List.filled(cell_count * 4, u8(255)) }
  for index in 0..cell_count { wash.shade(index) }
  wash
}

fn blank_cell(x: Int, y: Int) -> Cell {
  resistance = if is_taped(x, y) { F64.infinity() } else { fibers.resistance_at(x, y) }
  Cell { resistance, tooth: fibers.tooth_at(x, y) }
}

fn is_taped(x: Int, y: Int) -> Bool {
  min(x, y) < taped_cells or max(x, y) >= cells_across - taped_cells
}

// Makes it a blank sheet again, without needing the memory for a second one.
export fn Wash.wipe(edit self) {
  for edit cell in @cells {
    cell = Cell { resistance: cell.resistance, tooth: cell.tooth }
  }

  for index in 0..cell_count { @shade(index) }
  @wet.clear()
}

export fn Wash.is_dry(self) -> Bool { @wet.is_empty() }

// The red, green, blue and opacity of each cell, as a canvas takes them.
export fn Wash.picture(self) -> List<u8> { @pixels }

// Puts down a round puddle, which is deepest in its middle.
export fn Wash.splash(edit self, at: Point, radius: F64, depth: F64, pigment: Color) {
  for y in cell_at(at.y - radius)..=cell_at(at.y + radius) {
    for x in cell_at(at.x - radius)..=cell_at(at.x + radius) {
      out = (Point(F64(x) + 0.5, F64(y) + 0.5) * cell_width).distance_to(at) / radius
      water = depth * (1.0 - out * out)
      if water > 0.0 and not is_taped(x, y) {
        @moisten(y * cells_across + x, water, pigment * water)
        @shade(y * cells_across + x)
      }
    }
  }
}

fn cell_at(distance: F64) -> Int { (distance / cell_width).to_int_clamped(0, cells_across - 1) }

fn Wash.moisten(edit self, index: Int, water: F64, pigment: Color) {
  if @cells[index].water == 0.0 { @wet.push(index) }
  @cells[index].water += water
  @cells[index].loose += pigment
}

// Lets the water creep and dry for a moment.
export fn Wash.advance(edit self) {
  for index in copy @wet {
    for neighbor in neighbors(index) { @seep(index, neighbor) }
  }

  for index in copy @wet {
    is_at_edge = neighbors(index).any(neighbor => @cells[neighbor].water == 0.0)
    @cells[index].dry(if is_at_edge { edge_evaporation } else { evaporation })
    @shade(index)
  }

  @wet.retain(index => @cells[index].water > 0.0)
}

fn neighbors(index: Int) -> [Int; 4] {
  [index - 1, index + cells_across, index + 1, index - cells_across]
}

fn Wash.seep(edit self, from: Int, to: Int) {
  (here, there) = (@cells[from].water, @cells[to].water)
  if here <= there or (there == 0.0 and here < @cells[to].resistance) { return }
  flow = (here - there) * 0.46
  carried = @cells[from].loose * (flow / here)
  @cells[from].water -= flow
  @cells[from].loose -= carried
  @moisten(to, flow, carried)
}

// Water lifts old paint as well as leaving new. A cell holds only so much, and it's mostly the old
// paint that gives way, so a long afternoon's work doesn't end in black. A flood soaks away faster
// than a drip does, so it doesn't keep the whole sheet wet.
fn Cell.dry(edit self, loss: F64) {
  @water = max(@water * 0.998 - loss, 0.0)
  settled = if @water == 0.0 { @loose } else { @loose * (settling * @tooth) - @fixed * lifting }
  @fixed += settled
  @loose -= settled
  pigment = @fixed + @loose / max(@water, 1.0)
  if pigment.red + pigment.green + pigment.blue > darkest {
    @fixed *= 0.97
    @loose *= 0.997
  }
}

// A deep puddle is no darker than the soup that it's made of.
fn Wash.shade(edit self, index: Int) {
  pigment = @cells[index].fixed + @cells[index].loose / max(@cells[index].water, 1.0)
  @pixels[index * 4] = reflected(paper_color.red, pigment.red)
  @pixels[index * 4 + 1] = reflected(paper_color.green, pigment.green)
  @pixels[index * 4 + 2] = reflected(paper_color.blue, pigment.blue)
}

// The divisor is the start of the series for `exp`, which is near enough and much quicker.
fn reflected(light: F64, pigment: F64) -> u8 {
  u8((light / (1.0 + pigment + pigment * pigment * 0.5)).to_int_clamped(0, 255))
}
