// Lemmas on how often a number can be halved with nothing left over. They show where the chances'
// whole-number arithmetic is exact.
import ./chance { certain }

pub spec fn halves(number: Int, times: Int) -> Bool {
  decreases times
  claim if number == 0 { result }

  times <= 0 or (number % 2 == 0 and halves(number / 2, times - 1))
}

pub proof fn fewer_times(number: Int, times: Int, fewer: Int) {
  require halves(number, times), fewer <= times
  decreases times

  about halves(number, times), halves(number, fewer)
  claim halves(number, fewer)

  if fewer > 0 { fewer_times(number / 2, times - 1, fewer - 1) }
}

pub proof fn sum_halves(a: Int, b: Int, times: Int) {
  require halves(a, times), halves(b, times)
  decreases times
  claim halves(a + b, times)

  if times > 0 { sum_halves(a / 2, b / 2, times - 1) }
}

pub proof fn mean_halves(a: Int, b: Int, times: Int) {
  require times >= 0, halves(a, times + 1), halves(b, times + 1)
  claim (a + b) % 2 == 0 and halves((a + b) / 2, times)

  sum_halves(a, b, times + 1)
}

pub proof fn certain_halves() {
  claim halves(certain, 61) by { unfold halves(certain, 61) 62 }
}
