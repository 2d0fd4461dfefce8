import ldpc { BadGain, Code, OutsideBlock, Receiver }
import ./helpers { each_faint_link, levels_of, payload_of, plain_score }

const infinity = F64.infinity()
const tiniest = F64.from_bits(1)

fn small_receiver() -> Receiver { Receiver(Code(seed: 7, payload_bits: 8, parity_bits: 8)) }

fn counted(measurements: [F64], gain: F64) -> List<Int> {
  var receiver = small_receiver()
  receiver.add_measurements(0, measurements, gain)
  receiver.totals[..measurements.size]
}

test "measurements are scaled, rounded and added from their position on" {
  var receiver = small_receiver()
  receiver.add_measurements(2, [1.0, -1.0, 0.3, -0.7, 0.0, 2.51], gain: 24.0)
  expect receiver.totals == [0, 0, 24, -24, 7, -17, 0, 60, 0, 0, 0, 0, 0, 0, 0, 0]
}

test "halves go away from zero" {
  expect counted([0.75, -0.75, 1.25, -1.25], 2.0) == [2, -2, 3, -3]
  expect counted([0.3, -0.3], 5.0) == [2, -2]
}

test "a faint measurement counts as 1, by its sign" {
  expect counted([0.02, -0.02, 5e-324, 0.0, -0.0, F64.nan(), 0.0625, -0.7], 24.0)
    == [1, -1, 1, 0, 0, 0, 2, -17]

  below_half = F64(0.5).nextafter(0.0)
  expect counted([0.5, -0.5, below_half, -below_half], 1.0) == [1, -1, 1, -1]
}

test "a faint but undamaged block decodes" {
  (level, gain) = each_faint_link()
  payload = [true, false, true, true, false, false, true, false]
  var receiver = small_receiver()
  receiver.add_measurements(0, levels_of(receiver.code.encode(payload), level), gain)
  expect payload_of(receiver.decode()) == payload
}

test "each score above 1 begins exactly at its half" {
  for score in 2..=127 {
    half = F64(score) - 0.5
    below = half.nextafter(0.0)
    expect counted([half, -half, below, -below], 1.0) == [score, -score, score - 1, 1 - score]
  }
}

test "extreme measurements count as the limit, or as nothing" {
  expect counted([5.25, 6.0, -6.0, 1e308, infinity, -infinity, F64.nan(), -0.0], 24.0)
    == [126, 127, -127, 127, 127, -127, 0, 0]
  expect counted([127.5, -127.5, 128.0, -128.0], 1.0) == [127, -127, 127, -127]
}

test "the least and the greatest gains are accepted" {
  measurements = [infinity, -infinity, 2.0, -2.0, tiniest, 0.0, F64.nan()]
  expect counted(measurements, tiniest) == [127, -127, 1, -1, 1, 0, 0]
  expect counted(measurements, F64.max_value()) == [127, -127, 127, -127, 1, 0, 0]
}

test "a measurement counts for what the plain version says" (measurement: F64, gain: F64) {
  if 0.0 < gain < infinity {
    expect counted([measurement], gain)[0] == plain_score(measurement, gain)
  } else {
    expect counted([measurement], gain) fails BadGain { .. }
  }
}

test "measurements add up with repeats, other gains and scores, in any order" {
  (score_turn, faint_turn) = (each(0..4), each(0..4))
  if score_turn == faint_turn { return }

  var receiver = small_receiver()
  for turn in 0..4 {
    if turn == score_turn {
      receiver.add(0, [-20])
    } else if turn == faint_turn {
      receiver.add_measurements(0, [-0.3], 12.0)
    } else {
      receiver.add_measurements(0, [10.0], 24.0)
    }
  }

  expect receiver.totals[0] == 230
}

test "each call is rounded by itself" {
  var receiver = small_receiver()
  for measurement in [0.001, -0.06] { receiver.add_measurements(0, [measurement], 24.0) }
  for _ in 0..3 { receiver.add_measurements(1, [0.001], 24.0) }
  receiver.add(2, [-128])
  receiver.add_measurements(2, [infinity], 24.0)
  expect receiver.totals == [0, 3, -1] + List.filled(13, 0)
}

test "a bad gain is refused, even with no measurements" {
  var receiver = small_receiver()
  gain = each(0.0, -0.0, -24.0, infinity, -infinity, F64.nan())
  expect receiver.add_measurements(0, [1.0], gain) fails BadGain { .. }
  expect receiver.add_measurements(0, [], gain) fails BadGain { .. }
  expect receiver.totals == List.filled(16, 0)
}

test "measurements that don't fit are refused for that, whatever the gain" {
  var receiver = small_receiver()
  start = each(15, -1, Int.min_value(), Int.max_value())
  expect receiver.add_measurements(start, [1.0, 1.0], each(24.0, 0.0)) fails OutsideBlock {
    start,
    count: 2,
    block_bits: 16,
  }

  expect receiver.totals == List.filled(16, 0)
}
