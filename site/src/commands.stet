// What the keys do.
import widgets/shortcuts { Command }
import ./overlays
import ./play
import ./settings
import ./speaker

pub type Order = pull | pause | restart | chalk | sound | guest_book | help | back | forward

pub const commands: List<Command<Order>> = [
  Command { id: Order.pull, label: "Pull the fern's chain", keys: "f" },
  Command { id: Order.pause, label: "Pause, or carry on", keys: "p" },
  Command { id: Order.restart, label: "Start the day again", keys: "r" },
  Command { id: Order.chalk, label: "Show or wipe the chalk marks", keys: "c" },
  Command { id: Order.sound, label: "Turn the sound on or off", keys: "m" },
  Command { id: Order.guest_book, label: "Read the guest book", keys: "g" },
  Command { id: Order.help, label: "How to play", keys: "?" },
]

// These two go on acting while their key is held.
pub const replay_commands: List<Command<Order>> = [
  Command { id: Order.back, label: "Back a beat, in a replay", keys: "left" },
  Command { id: Order.forward, label: "Forward a beat, in a replay", keys: "right" },
]

var listener = shortcuts.Listener()

pub fn key_down(event: KeyEvent) {
  if play.is_watching {
    if event.key == " " {
      event.prevent_default()
      if not event.repeat { play.toggle_pause() }
      return
    }

    if @listener.press(event, replay_commands) is some(step) { return run(step) }
  }

  // Space pours wherever the focus is, so that a click on another control doesn't take it away.
  // At closing time it does nothing, or a last press might land on that control.
  if event.key == " " and play.phase is some(phase) and phase != :closed { return hold(event) }
  order = @listener.press(event, commands) else return
  if not event.repeat { run(order) }
}

pub fn key_up(event: KeyEvent) { play.release(:keyboard(event.key)) }

// A key that's still down from before a pause repeats, and that mustn't count as a new press.
pub fn hold(event: KeyEvent) {
  event.prevent_default()
  if not event.repeat { play.press(:keyboard(event.key)) }
}

fn run(order: Order) {
  match order {
    :pull => play.pull()
    :pause => play.toggle_pause()
    :restart => play.restart()
    :chalk => settings.toggle_chalk()
    :sound => speaker.toggle()
    :guest_book => overlays.show(:guest_book)
    :help => overlays.show(:help)
    :back => play.move_by(-1)
    :forward => play.move_by(1)
  }
}
