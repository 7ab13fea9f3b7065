// Plays notes, unless the sound is off.
import browser
import ./settings
import ./tune { Note }

// It's a port so that a test can listen.
pub port Audio {
  // A browser plays nothing until this is called from a click or a key press.
  allow() within forever
  play(note: Note)
}

pub action wake() {
  overlap if running

  if settings.has_sound { _ = await Audio.allow() }
}

pub fn toggle() {
  settings.toggle_sound()
  wake()
}

pub fn sound(notes: [Note]) {
  if not settings.has_sound { return }
  for note in notes { Audio.play(note) }
}

var audio: AudioContext? = none

pub data BrowserAudio {}

pub BrowserAudio is Audio {
  fn allow(self) -> Audio.allow {
    if speaker.audio is none and window.supports("AudioContext") { speaker.audio = AudioContext() }
    context = speaker.audio else return :ok

    // If it's refused, the game goes on in silence, and the next press asks again.
    if context.state != :running {
      await context.resume() catch _ {}
    }

    :ok
  }

  fn play(self, note: Note) {
    if speaker.audio is some(context) and context.state == :running { strike(context, note) }
  }
}

fn strike(context: AudioContext, note: Note) {
  start = context.current_time + note.delay
  tone = OscillatorNode(context, frequency: note.pitch, type: :sine)

  // The quick slide up to the pitch is what makes it a drip.
  tone.frequency.set_value_at_time(note.pitch * 0.75, start)
  tone.frequency.exponential_ramp_to_value_at_time(note.pitch, start + 0.03)
  volume = GainNode(context)
  volume.gain.set_value_at_time(0.0, start)
  volume.gain.linear_ramp_to_value_at_time(note.loudness, start + 0.01)
  volume.gain.exponential_ramp_to_value_at_time(0.001, start + note.length)
  tone.connect(volume)
  volume.connect(context.destination)
  tone.start(start)
  tone.stop(start + note.length)
}
