// Lemmas about remainders, and answers that repeat.

part of classes

proof fn one_period_shows_all(demands: [Demand], from: Int, period: Int) {
  require from >= 0, repeat_after(demands, period)
  require every n in from..from + period { not meets_all(n, demands) }
  claim every n: Whole {
    if n.value >= from { not meets_all(n.value, demands) }
  } by {
    earlier = from + (n.value - from) % period
    prove every demand in demands {
      demand.question.reduced(n.value) == demand.question.reduced(earlier)
    } by {
      if demand.question.modulus is some(modulus) {
        periods_keep_remainder(earlier, (n.value - from) / period, period, modulus.value())
      }
    }
  }
}

proof fn periods_keep_remainder(n: Int, count: Int, period: Int, modulus: Int) {
  require n >= 0, count >= 0, period > 0, modulus > 0, period % modulus == 0
  claim (n + count * period) % modulus == n % modulus
}
