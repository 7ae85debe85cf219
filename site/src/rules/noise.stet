// Numbers that look haphazard, but are the same every time. Nothing in the workshop is random.

// A number from 0 up to 1.
pub fn scatter(first: Int, second: Int) -> F64 {
  var bits = (u32.wrap(first) *% 374_761_393) +% (u32.wrap(second) *% 668_265_263) +% 12_345
  bits = (bits ^ (bits >> 13)) *% 1_274_126_177
  F64(bits ^ (bits >> 16)) / 4_294_967_296.0
}

// A number from -1 up to 1.
pub fn jitter(first: Int, second: Int) -> F64 { scatter(first, second) * 2.0 - 1.0 }

test "scatter stays in its range" (first: Int, second: Int) {
  expect 0.0 <= scatter(first, second) < 1.0
}
