// Lemmas on how often a number can be halved with nothing left over. They show where the chances'
// whole-number arithmetic is exact.
import ./chance { certain }

pub spec fn halves(number: Int, times: Int) -> Bool {
  decreases times
  claim if number == 0 { result }

  times <= 0 or (number % 2 == 0 and halves(number / 2, times - 1))
}

pub proof fn fewer_times(number: Int, times: Int, fewer: Int) {
  require halves(number, times), fewer <= times
  decreases times

  about halves(number, times), halves(number, fewer)
  claim halves(number, fewer)

  if fewer > 0 { fewer_times(number / 2, times - 1, fewer - 1) }
}

pub proof fn sum_halves(a: Int, b: Int, times: Int) {
  require halves(a, times), halves(b, times)
  decreases times
  claim halves(a + b, times)

  if times > 0 { sum_halves(a / 2, b / 2, times - 1) }
}

pub proof fn mean_halves(a: Int, b: Int, times: Int) {
  require times >= 0, halves(a, times + 1), halves(b, times + 1)
  claim (a + b) % 2 == 0 and halves((a + b) / 2, times)
}

pub proof fn certain_halves() { claim halves(certain, 61) }

// So nothing is lost when two chances like these are multiplied.
pub proof fn product_is_exact(a: Int, a_times: Int, b: Int, b_times: Int) {
  require halves(a, a_times),
    halves(b, b_times),
    a_times >= 0,
    b_times >= 0,
    a_times + b_times == 61
  claim a * b % certain == 0

  product_halves(a, a_times, b, b_times)
  is_multiple(a * b, 61)
}

proof fn product_halves(a: Int, a_times: Int, b: Int, b_times: Int) {
  require halves(a, a_times), halves(b, b_times), a_times >= 0, b_times >= 0
  decreases a_times + b_times
  claim halves(a * b, a_times + b_times)

  if a_times > 0 {
    product_halves(a / 2, a_times - 1, b, b_times)
  } else if b_times > 0 {
    product_halves(a, a_times, b / 2, b_times - 1)
  }
}

proof fn is_multiple(number: Int, times: Int) {
  require halves(number, times), times >= 0
  decreases times
  claim number % (1 << times) == 0

  if times > 0 { is_multiple(number / 2, times - 1) }
}
