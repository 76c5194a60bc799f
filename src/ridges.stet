// Finds the fragile pixels of a block, 64 at a time.
//
// A raised pixel is sturdy if it's part of a raised square whose side is the thinnest ridge that
// holds, and otherwise it's fragile. In image processing, the sturdy pixels are called an opening.
import ./picture { Plane, Shape, Side, difference }

// Keeps its two buffers from one block to the next, since the search scores thousands of them.
pub type Gauge { row_bits: Int, ridge: Side, pub readonly sturdy: Plane = [], next: Plane = [] }

pub fn Gauge.new(shape: Shape, ridge: Side) -> Gauge {
  Gauge { row_bits: 64 * shape.row_words(), ridge }
}

// Sets `sturdy` to the sturdy pixels of `raised`, which is any run of whole rows. Whatever lies
// above and below it counts as carved away.
pub fn Gauge.measure(edit self, raised: [u64]) {
  @sturdy.clear()
  @sturdy.extend(raised)
  @next.grow_to(raised.size, 0)
  @next.truncate(raised.size)

  // Shrink each raised square to its top left pixel, and then grow those pixels back into squares.
  for stride in [1, @row_bits] {
    each_step(@ridge, step => {
      shrink(@sturdy, edit @next, step * stride)
      swap(edit @sturdy, edit @next)
    })
  }

  for stride in [1, @row_bits] {
    each_step(@ridge, step => {
      grow(@sturdy, edit @next, step * stride)
      swap(edit @sturdy, edit @next)
    })
  }
}

pub fn fragile(shape: Shape, raised: [u64], ridge: Side) -> Plane {
  var gauge = Gauge.new(shape, ridge)
  gauge.measure(raised)
  difference(raised, gauge.sturdy)
}

// Each step can double the run that a bit stands for, so a ridge of 12 takes steps of 1, 2, 4
// and 4.
inline fn each_step(ridge: Side, visit: fn(Int)) {
  var run = 1
  while run < ridge {
    step = min(run, ridge - run)
    visit(step)
    run += step
  }
}

// Sets `to` to `from & (from >> distance)`, taking each plane as one long number.
simd fn shrink(from: [u64], edit to: [u64], distance: Int) {
  require to.size == from.size, distance >= 0

  ahead = from[min(distance / 64, from.size)..]
  bits = distance % 64
  to[ahead.size..].fill(0)
  if bits == 0 {
    for at in 0..ahead.size { to[at] = from[at] & ahead[at] }
  } else if not ahead.is_empty() {
    last = ahead.size - 1
    for at in 0..last {
      to[at] = from[at] & ((ahead[at] >> bits) | (ahead[at + 1] <<% (64 - bits)))
    }

    to[last] = from[last] & (ahead[last] >> bits)
  }
}

// Sets `to` to `from | (from << distance)`, taking each plane as one long number.
simd fn grow(from: [u64], edit to: [u64], distance: Int) {
  require to.size == from.size, distance >= 0

  skipped = min(distance / 64, from.size)
  bits = distance % 64
  to[..skipped].copy_from(from[..skipped])
  own = from[skipped..]
  edit out = to[skipped..]
  if bits == 0 {
    for at in 0..own.size { out[at] = own[at] | from[at] }
  } else if not own.is_empty() {
    out[0] = own[0] | (from[0] <<% bits)
    for at in 1..own.size {
      out[at] = own[at] | (from[at] <<% bits) | (from[at - 1] >> (64 - bits))
    }
  }
}
