// What rounding does to scaled times.
part of speed

pub proof fn Speed.rounds(self, time: Int) {
  claim -@denominator < 2 * (@scaled(time) * @denominator - time * @numerator) <= @denominator
}

// A scaled length is within a millisecond of the exact one, and from half to double the first.
pub proof fn Speed.keeps_lengths(self, start: Int, end: Int) {
  require start <= end

  spec length = @scaled(end) - @scaled(start)
  claim (length * @denominator - (end - start) * @numerator).abs() < @denominator
  claim (end - start) / 2 <= length <= 2 * (end - start)
  claim @scaled(0) == 0 and length <= @scaled(end - start) + 1
}

// The same holds of the exact length at any faster speed.
pub proof fn Speed.is_shorter(self, faster: Speed, start: Int, end: Int) {
  require @is_at_most(faster), start <= end

  spec length = @scaled(end) - @scaled(start)
  claim (length - 1) * faster.denominator < (end - start) * faster.numerator
  claim length <= faster.scaled(end) - faster.scaled(start) + 1
    and length <= faster.scaled(end - start) + 1

  faster.rounds(end - start)
}

// A speed in millionths scales any time to within half a second of the real one.
pub proof fn Speed.millionths_are_close(self, time: Time) {
  claim -500_000 <= 1_000_000 * @scaled(time) - time * @millionths() <= 361_000_000
}

pub proof fn Speed.millionths_keep_order(self, faster: Speed) {
  require @is_at_most(faster)
  claim @millionths() <= faster.millionths()

  prove @millionths() * @denominator * faster.denominator
    <= faster.numerator * 1_000_000 * @denominator
}

// How far a speed is along the way from a slower one to a faster one.
pub spec data Share { part: Int, whole: Int }

pub spec fn Speed.share(self, slow: Speed, fast: Speed) -> Share {
  opaque

  claim 0 <= result.part <= result.whole and result.whole >= 1

  part = (@numerator * slow.denominator - slow.numerator * @denominator) * fast.denominator
  whole = (fast.numerator * slow.denominator - slow.numerator * fast.denominator) * @denominator
  if 0 < part <= whole { Share { part, whole } } else { Share { part: 0, whole: 1 } }
}

// A time is scaled to within a millisecond of that share of the way.
pub proof fn Speed.blends(self, slow: Speed, fast: Speed, time: Int) {
  require slow.is_at_most(self), @is_at_most(fast)

  spec share = @share(slow, fast)
  spec blend = (share.whole - share.part) * slow.scaled(time) + share.part * fast.scaled(time)
  claim (share.whole * @scaled(time) - blend).abs() <= share.whole

  (part, rest, whole) = (share.part, share.whole - share.part, share.whole)
  (d, ds, df) = (Int(@denominator), Int(slow.denominator), Int(fast.denominator))
  (n, ns, nf) = (Int(@numerator), Int(slow.numerator), Int(fast.numerator))
  prove whole * n * ds * df == rest * ns * d * df + part * nf * d * ds

  weighted_error(2 * (@scaled(time) * d - time * n), d, whole * ds * df)
  weighted_error(2 * (slow.scaled(time) * ds - time * ns), ds, rest * d * df)
  weighted_error(2 * (fast.scaled(time) * df - time * nf), df, part * d * ds)
  cancel(whole * @scaled(time) - blend, whole, d * ds * df)
}

proof fn weighted_error(error: Int, limit: Int, weight: Int) {
  require -limit <= error <= limit, weight >= 0
  claim -limit * weight <= error * weight <= limit * weight
}

proof fn cancel(error: Int, limit: Int, weight: Int) {
  require -limit * weight <= error * weight <= limit * weight, weight >= 1
  claim -limit <= error <= limit
}

pub proof fn Speed.keeps_cue(self, cue: Timing) {
  claim cue.start / 2 <= @scaled(cue.start) <= 2 * cue.start and @scaled_end(cue) <= 2 * cue.end + 1
  claim @scaled_end(cue) - @scaled(cue.start) <= 2 * max(cue.end - cue.start, 1)
}
