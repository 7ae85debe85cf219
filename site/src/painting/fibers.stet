// The unevenness of the paper, which is the same on every sheet.
import ../rules/noise { scatter }

// How deep water has to be to get into a dry cell. Broad hills give a bloom its lobes, and fine
// ones feather its edge.
pub fn resistance_at(x: Int, y: Int) -> F64 {
  height =
    0.52 * hills(x, y, 27) + 0.3 * hills(x, y, 9) + 0.13 * hills(x, y, 3) + 0.05 * scatter(x, y)
  0.04 + 0.5 * height * height
}

// How readily a cell catches pigment, where 1 is usual.
pub fn tooth_at(x: Int, y: Int) -> F64 { 0.2 + 0.6 * scatter(y, x) + hills(x, y, 14) }

// Rolling ground from 0 to 1 high, with hills that are about `width` cells apart.
fn hills(x: Int, y: Int, width: Int) -> F64 {
  (column, row) = (x / width, y / width + width * 1000)
  (across, down) = (F64(x % width) / F64(width), F64(y % width) / F64(width))
  upper = ease(scatter(column, row), scatter(column + 1, row), across)
  lower = ease(scatter(column, row + 1), scatter(column + 1, row + 1), across)
  ease(upper, lower, down)
}

fn ease(from: F64, to: F64, share: F64) -> F64 {
  from + (to - from) * share * share * (3.0 - 2.0 * share)
}
