// Estimates how many different groups there are, in one pass and in bounded memory.
//
// It keeps the hashes that start with `level` zero bits, and raises the level whenever there are
// too many. So it's exact up to `capacity` groups, and usually within 3% beyond that.

const capacity = 8192

// Planning adds each row to each sketch, and a table of bare hashes is several times as fast as a
// Set.
const slot_count = 4 * capacity
const empty: u64 = 0

pub type Sketch { level: Int = 0, kept: Int = 0, slots: List<u64> = List.filled(slot_count, empty) }

pub fn Sketch.new() -> Sketch { Sketch {} }

// Uses `hashes` as scratch space.
pub fn Sketch.add_all(edit self, edit hashes: [u64]) {
  // Whether a hash is sampled can't be predicted, so this loop has no branch for it.
  var sampled = 0
  for at in 0..hashes.size {
    hash = hashes[at]
    hashes[sampled] = hash
    sampled += Int(hash.leading_zeros() >= @level)
  }

  for hash in hashes[..sampled] {
    // Setting the lowest bit keeps a hash from looking like an empty slot.
    if hash.leading_zeros() >= @level { @keep(hash | 1) }
    while @kept > capacity { @raise_level() }
  }
}

inline fn Sketch.keep(edit self, hash: u64) {
  var at = Int((hash >> 1) % slot_count)
  while @slots[at] != hash {
    if @slots[at] == empty {
      @slots[at] = hash
      @kept += 1
      return
    }

    at = (at + 1) % slot_count
  }
}

fn Sketch.raise_level(edit self) {
  hashes = @slots.filter(hash => hash != empty and hash.leading_zeros() > @level)
  @slots.fill(empty)
  (@level, @kept) = (@level + 1, 0)
  for hash in hashes { @keep(hash) }
}

pub fn Sketch.estimate(self) -> i128 { i128(@kept) << @level }
