// Turns real numbers, such as a radio's, into scores.

part of ldpc

pub data BadGain { gain: F64 }

BadGain is Shown {
  fn text(self) -> Text { "the gain is {@gain}, but it has to be finite and above 0" }
}

const score_limit = 127

// For claims: these are the gains that are accepted. NaN isn't one.
pub spec fn is_gain(gain: F64) -> Bool { 0.0 < gain < F64.infinity() }

internal fn measured_scores(measurements: [F64], gain: F64) -> List<Score> fails BadGain {
  claim succeeds == is_gain(gain)
  claim if succeeds {
    result == measurements.map(each => measured_score(each, gain))
  }

  claim never panics

  if not gain.is_finite() or gain <= 0.0 { fail BadGain { gain } }
  measurements.map(measurement => measured_score(measurement, gain))
}

internal fn measured_score(measurement: F64, gain: F64) -> Score {
  // It never counts for the opposite bit, and 0 and NaN count for neither.
  claim if result > 0 { measurement > 0.0 }
  claim if result < 0 { measurement < 0.0 }

  // Any other measurement says something, however faint it is.
  claim if is_gain(gain) and measurement.abs() > 0.0 { result != 0 }

  spec scaled = measurement.abs() * gain
  claim if is_gain(gain) and scaled < 1.0 { result.abs() <= 1 }
  claim if is_gain(gain) and 1.0 <= scaled <= 127.0 { F64(result.abs()) == scaled.round() }
  claim if is_gain(gain) and (scaled >= 127.0 or measurement.abs() == F64.infinity()) {
    result.abs() == 127
  }

  // This can't test the product, which is also 0 when it's too small for a float.
  if measurement == 0.0 or measurement.is_nan() { return 0 }
  strength = i8((measurement.abs() * gain).round().to_int_clamped(1, score_limit))
  if measurement < 0.0 { -strength } else { strength }
}

// With one gain, a stronger measurement never counts for less, whichever bits the two are for.
pub proof fn stronger_counts_no_less(weaker: F64, stronger: F64, gain: F64) {
  require is_gain(gain), weaker.abs() <= stronger.abs()
  claim measured_score(weaker, gain).abs() <= measured_score(stronger, gain).abs()

  if stronger.abs() * gain <= 127.0 {
    rounding_keeps_order(weaker.abs() * gain, stronger.abs() * gain)
  }
}

proof fn rounding_keeps_order(low: F64, high: F64) {
  require 0.0 <= low <= high <= 127.0
  claim low.round() <= high.round()

  // Equal floats are the same float, apart from 0 and -0.
  if low == high and low != 0.0 { prove identical(low, high) }
}
