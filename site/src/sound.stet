// The noises, which are all made from plain tones.
import browser
import storage
import ./rules/cue { Cue }

live muted = storage.slot("muted", false)
pub live is_muted = @muted.value

// A browser allows sound only after a click or a key press, so this is made for the first shove.
var audio: AudioContext? = none

pub fn toggle() { @muted.set(not @is_muted) }

// A tone that glides from one pitch to another as it dies away. Times are in seconds.
data Tone { wave: OscillatorType, from: F64, to: F64, length: F64, volume: F64, delay: F64 = 0.0 }

pub fn play(cue: Cue) {
  if @is_muted { return }
  if @audio is none and window.supports("AudioContext") { @audio = AudioContext() }
  context = @audio else return
  for tone in tones_for(cue) { start(context, tone) }
}

fn tones_for(cue: Cue) -> List<Tone> {
  match cue {
    :swish => [Tone { wave: :triangle, from: 150.0, to: 420.0, length: 0.14, volume: 0.14 }]
    :gain(charge) => [Tone { ..note(charge * 2), length: 0.08, volume: 0.07 }]
    :zap(charge) => crackle(0.04 + 0.008 * F64(charge.abs()))
    :thud(speed) => [
      Tone { wave: :sine, from: 150.0, to: 55.0, length: 0.13, volume: min(speed / 1400.0, 0.35) },
    ]
    :meow => [
      Tone { wave: :sawtooth, from: 520.0, to: 980.0, length: 0.25, volume: 0.06, delay: 0.1 },
      Tone { wave: :sawtooth, from: 940.0, to: 430.0, length: 0.55, volume: 0.07, delay: 0.22 },
    ]
    :cling => melody([12, 19])
    :chime => melody([0, 4, 7, 12])
    :sigh => melody([-8, -12])
  }
}

// So many semitones above the C that's above middle C.
fn note(semitones: Int) -> Tone {
  pitch = 523.25 * (F64(semitones) / 12.0).exp2()
  Tone { wave: :triangle, from: pitch, to: pitch, length: 0.5, volume: 0.12 }
}

fn melody(semitones: [Int]) -> List<Tone> {
  List.filled_by(semitones.size, i => Tone { ..note(semitones[i]), delay: F64(i) * 0.1 })
}

fn crackle(volume: F64) -> List<Tone> {
  List.filled_by(4, i => Tone {
    wave: :square,
    from: 3400.0 - F64(i) * 600.0,
    to: 110.0,
    length: 0.07,
    volume,
    delay: F64(i) * 0.028,
  })
}

fn start(context: AudioContext, tone: Tone) {
  begin = context.current_time + tone.delay
  end = begin + tone.length
  source = OscillatorNode(context, type: tone.wave)
  source.frequency.set_value_at_time(tone.from, begin)
  source.frequency.exponential_ramp_to_value_at_time(tone.to, end)
  loudness = GainNode(context)
  loudness.gain.set_value_at_time(tone.volume, begin)
  loudness.gain.exponential_ramp_to_value_at_time(0.001, end)
  source.connect(loudness)
  loudness.connect(context.destination)
  source.start(begin)
  source.stop(end)
}
