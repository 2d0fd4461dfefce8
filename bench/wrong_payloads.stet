// Counts the single blocks that decode to a wrong payload, and prints README.md's rows for them.

import ldpc { Code, Receiver }
import random
import ./setup { gain, noisy_levels, random_payload }

// `:noise` is normal, on bits that are sent as 1 or -1. `:spikes` sends a block once for each of
// its bits, with just that bit wrong, and as sure as a score can be.
type Damage = noise(Noise) | spikes
data Noise { deviation: F64, blocks: Size }

data Trial { seed: Int, payload_bits: Size, parity_bits: Size, extra_bits: Size, damage: Damage }
data Tally { blocks: Int = 0, stuck: Int = 0, wrong: Int = 0 }

fn Tally.decode(edit self, code: Code, payload: [Bool], levels: [F64]) {
  var receiver = Receiver(code)
  receiver.add_measurements(0, levels, gain)
  @blocks += 1
  match receiver.decode() {
    :decoded(decoded) => @wrong += Int(decoded.payload != payload)
    :stuck(_) => @stuck += 1
  }
}

fn with_noise(code: Code, noise: Noise) -> Tally {
  var tally = Tally {}, rng = random.new(1)
  for _ in 0..noise.blocks {
    payload = random_payload(code, edit rng)
    tally.decode(code, payload, noisy_levels(code.encode(payload), noise.deviation, edit rng))
  }

  tally
}

fn with_spikes(code: Code) -> Tally {
  zeros = List.filled(code.payload_bits(), false)
  var tally = Tally {}
  for spike in 0..code.block_bits() {
    var levels = List.filled(code.block_bits(), 1.0)
    levels[spike] = -6.0
    tally.decode(code, zeros, levels)
  }

  tally
}

fn Trial.row(self) -> Text {
  code = Code(@seed, @payload_bits, @parity_bits, @extra_bits)
  (damage, tally) = match @damage {
    :noise(noise) => ("Noise of deviation {noise.deviation}", with_noise(code, noise))
    :spikes => ("One strong wrong score", with_spikes(code))
  }

  sizes = [@payload_bits, @parity_bits, @extra_bits].filter(bits => bits > 0)
  counts = [tally.blocks, tally.stuck, tally.wrong]
  "| {damage} | {sizes.map(bits => bits.with_commas()).join(" + ")} | {@seed} | "
    + "{counts.map(count => count.with_commas()).join(" | ")} |"
}

fn main() {
  light = Damage.noise(Noise { deviation: 0.45, blocks: 100_000 })
  heavy = Damage.noise(Noise { deviation: 1.5, blocks: 1000 })
  var trials = List<Trial>()
  for damage in [light, :spikes] {
    for seed in [7, 1, 2, 3] {
      trials.push(Trial { seed, payload_bits: 4096, parity_bits: 512, extra_bits: 0, damage })
    }
  }

  for (parity_bits, extra_bits) in [(47, 8000), (256, 7791)] {
    trials.push(Trial { seed: 7, payload_bits: 1024, parity_bits, extra_bits, damage: heavy })
  }

  for trial in trials { Console.print(trial.row()) }
}
