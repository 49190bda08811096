// Which positions a seed draws. Teams rely on this for audits, so it must never change. It has its
// own generator, so that a change in Stet's `random` library is noticed too.
import big

// xoshiro256**, seeded by SplitMix64.
type Generator { state: [u64; 4] }

fn Generator.new(seed: u64) -> Generator {
  var state: [u64; 4] = [0; 4], counter = seed
  for edit word in state {
    counter = counter +% 0x9e3779b97f4a7c15
    word = (counter ^ (counter >> 30)) *% 0xbf58476d1ce4e5b9
    word = (word ^ (word >> 27)) *% 0x94d049bb133111eb
    word ^= word >> 31
  }

  Generator { state }
}

fn Generator.next(edit self) -> u64 {
  [a, b, c, d] = @state
  @state = [a ^ b ^ d, a ^ b ^ c, a ^ c ^ (b <<% 17), (b ^ d).rotate_left(45)]
  (b *% 5).rotate_left(7) *% 9
}

// Each try takes the fewest bits that can tell `total` things apart, from fresh words with the
// lowest first, and adds 1. A position that's too large, or that was already drawn, is passed over.
pub fn positions(total: big.Nat, seed: u64, size: Int) -> List<big.Nat> {
  one = big.Nat.from_u64(1)
  var bits: Size = 0
  while one.shl(bits).compare(total) < 0 { bits += 1 }

  var generator = Generator(seed), drawn = List<big.Nat>()
  while drawn.size < size {
    var number = big.Nat.zero()
    for shift in 0..bits by 64 {
      number = number.add(big.Nat.from_u64(generator.next()).shl(shift))
    }

    position = number.low_bits(bits).add(one)
    if position.compare(total) <= 0 { drawn.push_unique(position) }
  }

  drawn
}
