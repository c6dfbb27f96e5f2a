// A weighted average of numbers that nearly fill an i128, so that their sum wouldn't fit in one.

pub type Amount = i128 where it >= 0

const base: i128 = 1 << 64

// The sum is kept as two digits in `base`, with no carry between them.
pub type Mean { high: Amount, low: Amount, pub readonly weight: Size }

pub spec fn Mean.sum(self) -> Int { @high * base + @low }

pub fn Mean.new() -> Mean {
  claim result.sum() == 0 and result.weight == 0

  Mean { high: 0, low: 0, weight: 0 }
}

pub fn Mean.add(edit self, value: Amount, weight: Size) {
  claim @sum() == (old self).sum() + weight * value and @weight == old @weight + weight

  // This is a hot path, and a u64 digit takes just one multiplication.
  @high += i128(u64(value >> 64)) * weight
  @low += i128(u64(value & (base - 1))) * weight
  @weight += weight
}

// It's rounded down, and is none if nothing has any weight.
pub fn Mean.value(self) -> Amount? {
  claim result == if @weight == 0 { none } else { @sum() / @weight }

  if @weight == 0 { return none }
  @high / @weight * base + (@high % @weight * base + @low) / @weight
}
