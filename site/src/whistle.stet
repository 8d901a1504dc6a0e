// The engine's whistle, which is a short blast and a long one on three pipes.
import browser

// A browser allows sound only after a click, so this is made for the first blast.
var audio: AudioContext? = none

pub fn blow() {
  if @audio is none and window.supports("AudioContext") { @audio = AudioContext() }
  context = @audio else return
  for pitch in [587.0, 740.0, 880.0] {
    sound_pipe(context, pitch, context.current_time, 0.22)
    sound_pipe(context, pitch, context.current_time + 0.3, 0.7)
  }
}

fn sound_pipe(context: AudioContext, pitch: F64, from: F64, seconds: F64) {
  pipe = OscillatorNode(context, type: :triangle)
  pipe.frequency.set_value_at_time(pitch * 0.93, from)
  pipe.frequency.linear_ramp_to_value_at_time(pitch, from + 0.08)

  volume = GainNode(context)
  volume.gain.set_value_at_time(0.0, from)
  volume.gain.linear_ramp_to_value_at_time(0.07, from + 0.04)
  volume.gain.set_value_at_time(0.07, from + seconds - 0.1)
  volume.gain.linear_ramp_to_value_at_time(0.0, from + seconds)

  pipe.connect(volume)
  volume.connect(context.destination)
  pipe.start(from)
  pipe.stop(from + seconds)
}
