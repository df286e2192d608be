// Rings when a watch has settled, since her eyes are usually on something else.
import browser
import storage

live setting = storage.slot("regulating-a-watch-chime", true)
var audio: AudioContext? = none

pub live is_on = @setting.value

pub fn toggle() {
  @setting.set(not @is_on)
  ring()
}

// Some browsers only let sound start during a click, so this is called as a countdown begins.
pub fn prepare() {
  if @is_on and @audio is none and window.supports("AudioContext") { @audio = AudioContext() }
}

// These are the two gongs of a minute repeater.
pub fn ring() {
  if not @is_on { return }
  prepare()
  context = @audio else return
  strike(context, 1318.5, context.current_time)
  strike(context, 1046.5, context.current_time + 0.22)
}

fn strike(context: AudioContext, frequency: F64, start: F64) {
  tone = OscillatorNode(context, frequency: frequency, type: :sine)
  volume = GainNode(context)
  volume.gain.set_value_at_time(0.18, start)
  volume.gain.exponential_ramp_to_value_at_time(0.001, start + 1.2)
  tone.connect(volume)
  volume.connect(context.destination)
  tone.start(start)
  tone.stop(start + 1.2)
}
