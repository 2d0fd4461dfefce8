// Turns real numbers, such as a radio's, into scores.

part of ldpc

pub data BadGain { gain: F64 }

BadGain is Shown {
  fn text(self) -> Text { "the gain is {@gain}, but it has to be finite and above 0" }
}

const score_limit = 127

internal fn measured_scores(measurements: [F64], gain: F64) -> List<Score> fails BadGain {
  if not gain.is_finite() or gain <= 0.0 { fail BadGain { gain } }
  measurements.map(measurement => measured_score(measurement, gain))
}

internal fn measured_score(measurement: F64, gain: F64) -> Score {
  if measurement.is_nan() { return 0 }
  strength = i8((measurement.abs() * gain).round().to_int_clamped(0, score_limit))
  if measurement < 0.0 { -strength } else { strength }
}
