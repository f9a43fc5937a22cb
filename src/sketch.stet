// Estimates how many different groups there are, in one pass and in bounded memory.
//
// It keeps the hashes that start with `level` zero bits, and raises the level whenever there are
// too many. So it's exact up to `capacity` groups, and usually within 3% beyond that.

const capacity = 8192

pub type Sketch { level: Int = 0, kept: Set<u64> = Set() }

pub fn Sketch.new() -> Sketch { Sketch {} }

pub fn Sketch.add(edit self, hash: u64) {
  if hash.leading_zeros() < @level { return }
  @kept.add(hash)
  while @kept.size > capacity {
    @level += 1
    @kept.retain(kept => kept.leading_zeros() >= @level)
  }
}

pub fn Sketch.estimate(self) -> i128 { i128(@kept.size) << @level }
