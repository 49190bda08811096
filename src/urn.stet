// Draws positions at random, without putting them back.
//
// A seed has to give the same positions in every version, so even a change that keeps the draw fair
// is a bug if it uses the generator differently. recipe.tests spells the draw out.
import big
import random
import ./whole { Whole }

pub type Urn { pub readonly total: Whole, pub readonly removed: Set<Whole>, rng: random.Rng }

// The urn starts with the positions from 1 to `total`, less any that are left out. Those are passed
// over just as repeats are, so the others come in the order that they would have anyway. A caller
// gets the same order if it leaves them in, and passes over them itself.
pub fn Urn.new(total: Whole, seed: u64, left_out: Set<Whole> = Set()) -> Urn {
  Urn { total, removed: left_out, rng: random.new(seed) }
}

// Every position that's left is equally likely. A repeat is just drawn again, which costs only
// about ln(total) tries for each position even if the urn is emptied.
pub fn Urn.draw(edit self) -> Whole {
  require Whole(@removed.size).is_below(@total)
  claim 1 <= result.value() <= @total.value() and identical(@total, old @total)
  claim not (old @removed).has(result) and @removed.size == old @removed.size + 1
  claim every position: Whole {
    @removed.has(position) == (position == result or (old @removed).has(position))
  }

  bits = @total.previous().to_big().magnitude.bit_length()
  loop {
    position = random_bits(edit @rng, bits).next()
    if position.is_at_most(@total) and not @removed.has(position) {
      @removed.add(position)
      return position
    }
  }
}

fn random_bits(edit rng: random.Rng, bits: Size) -> Whole {
  claim result.value() >= 0

  var limbs = List<u64>()
  for _ in 0..bits.ceil_div(64) { limbs.push(rng.next()) }
  Whole.from_big(big.Nat.from_limbs(limbs).low_bits(bits).to_integer())
}
