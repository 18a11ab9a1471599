// Plops and chimes.
import browser
import storage
import ./rules/judging { Verdict }
import ./save_warning

live setting = storage.slot("muted", false, shows_notice: false)
pub live is_muted = @setting.value

// A browser allows sound only after a click or a key press, so this is made for the first note.
var audio: AudioContext? = none

pub fn toggle() {
  @setting.set(not @is_muted)
  if @setting.has_failed { save_warning.raise(:muting) } else { save_warning.withdraw(:muting) }
}

// The pitch rises as the bucket fills. It's the same for every paint, so it gives nothing away.
pub fn plop(scoops: Int) {
  pitch = 190.0 + 14.0 * F64(scoops)
  play(pitch, 2.4 * pitch, 0.0, 0.13)
}

// Each tune is in semitones above middle C.
fn tune(verdict: Verdict) -> List<F64> {
  match verdict {
    :perfect => [12.0, 16.0, 19.0, 24.0, 28.0]
    :invisible => [12.0, 16.0, 19.0]
    :close => [12.0, 16.0]
    :patchy => [7.0, 5.0]
    :eyesore => [3.0, 2.0, 1.0]
  }
}

pub fn announce(verdict: Verdict) {
  for i, semitones in tune(verdict) {
    pitch = 261.63 * (semitones / 12.0).exp2()
    play(pitch, pitch, 0.12 * F64(i), 0.6)
  }
}

// One note, which slides between two pitches as it dies away. The times are in seconds.
fn play(from: F64, to: F64, delay: F64, length: F64) {
  if @is_muted { return }
  if @audio is none and window.supports("AudioContext") { @audio = AudioContext() }
  context = @audio else return
  start = context.current_time + delay
  tone = OscillatorNode(context, type: :sine)
  tone.frequency.set_value_at_time(from, start)
  tone.frequency.exponential_ramp_to_value_at_time(to, start + length)
  volume = GainNode(context, gain: 0)
  volume.gain.set_value_at_time(0.14, start)
  volume.gain.exponential_ramp_to_value_at_time(0.001, start + length)
  tone.connect(volume)
  volume.connect(context.destination)
  tone.start(start)
  tone.stop(start + length)
}
