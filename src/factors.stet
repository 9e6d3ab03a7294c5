// Confidence factors. F(k) is the smallest multiple of 0.01 that, as a Poisson mean, makes k or
// fewer no likelier than (100 - confidence)%.

pub type Confidence = Int where 50 <= it <= 99

pub const max_misstatements = 1_000

// F(0) to F(max_misstatements), in hundredths.
pub type Factors { pub readonly hundredths: List<Int> }
  claim @hundredths.size == max_misstatements + 1
  claim every k, factor in @hundredths { factor >= 100 * k }
  claim every k in 1..@hundredths.size { @hundredths[k - 1] <= @hundredths[k] }

pub fn Factors.new(confidence: Confidence) -> Factors {
  var hundredths = List<Int>(), mean = 0
  for k in 0..max_misstatements + 1 {
    // F(k) is above F(k - 1). It's above k too, where k or fewer is likelier than not.
    mean = max(mean, 100 * k)
    for step in [100, 10, 1] {
      while is_too_likely(k, mean + step, confidence) { mean += step }
    }

    mean += 1
    hundredths.push(mean)
  }

  Factors { hundredths }
}

// Whether k or fewer is likelier than (100 - confidence)%, for a mean that's in hundredths.
//
// Each chance is taken as a multiple of k's own, since e to the -1,000 is too small for a float.
// Rounding here is under 1e-12 of the result, and no chance comes within 1e-9 of its limit, so the
// answer is exact. A test checks every factor.
fn is_too_likely(k: Int, mean_hundredths: Int, confidence: Confidence) -> Bool {
  mean = F64(mean_hundredths) / 100.0
  var k_or_fewer = 1.0, chance = 1.0, count = k
  while count > 0 and chance > negligible {
    chance *= F64(count) / mean
    k_or_fewer += chance
    count -= 1
  }

  var more = 0.0
  (chance, count) = (1.0, k)
  while chance > negligible {
    count += 1
    chance *= mean / F64(count)
    more += chance
  }

  k_or_fewer * F64(confidence) > more * F64(100 - confidence)
}

const negligible = 1e-18
