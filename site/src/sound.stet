// A crunch for each footfall, so that a gait's rhythm can be heard.
import browser
import storage
import ./rules/gaits { Animal }
import ./rules/noise { chance, wobble }
import ./rules/print { Print }

const sample_rate = 44_100
const crunch_samples = 7000

data Speaker { context: AudioContext, crunch: AudioBuffer }

// A heavier foot sounds lower and louder.
data Voice { pitch: F64, volume: F64 }

table voice(animal: Animal) -> Voice {
  :person => Voice { pitch: 1100.0, volume: 0.5 }
  :dog    => Voice { pitch: 1900.0, volume: 0.25 }
  :hare   => Voice { pitch: 2600.0, volume: 0.18 }
  :horse  => Voice { pitch: 520.0, volume: 0.7 }
}

var speaker: Speaker? = none

live setting = storage.slot("sound", true)

pub live is_on = @setting.value

pub fn toggle() {
  @setting.set(not @is_on)
  wake()
}

// A browser allows sound only after a press or a click, so this is called at those.
pub action wake() {
  overlap if running

  if not @is_on or not window.supports("AudioContext") { return }
  if @speaker is none {
    @speaker = Speaker { context: AudioContext(), crunch: crunch() }
  }

  context = @speaker?.context else return

  // If the browser refuses, the page is just silent.
  await context.resume() catch _ {}
}

pub fn play_footfall(animal: Animal, print: Print) {
  Speaker { context, crunch } = @speaker else return

  // Sounds that were started while it's suspended would all play at once when it resumed.
  if not @is_on or context.state != :running { return }
  Voice { pitch, volume } = voice(animal)
  force = if print.is_scuff { 0.35 } else { min(0.5 + F64(print.speed) / 1500.0, 1.0) }
  source = AudioBufferSourceNode(context, buffer: crunch, detune: 300.0 * wobble(print.seed, 9))
  tone = BiquadFilterNode(context, type: :bandpass, frequency: pitch, q: 0.8)
  level = GainNode(context, gain: volume * force)
  source.connect(tone)
  tone.connect(level)
  level.connect(context.destination)
  source.start()
}

// Snow gives way in many small collapses, so this is noise in uneven bursts that die away.
fn crunch() -> AudioBuffer {
  samples = List.filled_by(crunch_samples, i => {
    part = F64(i) / F64(crunch_samples)
    burst = 0.25 + 0.75 * chance(21, i / 160).powi(3)
    F32(wobble(22, i) * burst * min(part * 20.0, 1.0) * (1.0 - part).powi(2))
  })

  buffer = AudioBuffer(length: crunch_samples, sample_rate: sample_rate)
  buffer.copy_to_channel(Float32Array(samples), 0)
  buffer
}
