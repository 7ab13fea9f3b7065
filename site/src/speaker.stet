// Plays notes, unless the sound is off.
import browser
import ./settings
import ./tune { Note }

var audio: AudioContext? = none

// A browser allows sound only from a click or a key press, so the button calls this.
pub action wake() {
  overlap if running

  if not settings.has_sound { return }
  if @audio is none and window.supports("AudioContext") { @audio = AudioContext() }
  context = @audio else return

  // If it's refused, the game goes on in silence, and the next press asks again.
  if context.state != :running {
    await context.resume() catch _ {}
  }
}

pub fn sound(notes: [Note]) {
  context = @audio else return
  if not settings.has_sound or context.state != :running { return }
  for note in notes { strike(context, note) }
}

fn strike(context: AudioContext, note: Note) {
  start = context.current_time + note.delay
  tone = OscillatorNode(context, frequency: note.pitch, type: :sine)

  // The quick slide up to the pitch is what makes it a drip.
  tone.frequency.set_value_at_time(note.pitch * 0.75, start)
  tone.frequency.exponential_ramp_to_value_at_time(note.pitch, start + 0.03)
  volume = GainNode(context)
  volume.gain.set_value_at_time(0.0, start)
  volume.gain.linear_ramp_to_value_at_time(note.loudness, start + 0.01)
  volume.gain.exponential_ramp_to_value_at_time(0.001, start + note.length)
  tone.connect(volume)
  volume.connect(context.destination)
  tone.start(start)
  tone.stop(start + note.length)
}
