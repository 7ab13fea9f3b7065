// The one button. Several things can hold it at once, and it's down until they've all let go.
import ./water { Heat }

pub type Holder = keyboard(Text) | pointer(Int) | attendant

pub type Button { pub readonly holders: List<Holder>, pub readonly has_unused_press: Bool }

pub fn Button.new() -> Button {
  claim result.holders.is_empty() and not result.has_unused_press

  Button { holders: [], has_unused_press: false }
}

pub fn Button.is_down(self) -> Bool {
  claim result == (any holder: Holder { @holders.has(holder) })

  not @holders.is_empty()
}

pub fn Button.press(edit self, holder: Holder) {
  claim @is_down() and @has_unused_press
  claim every other: Holder {
    @holders.has(other) == (other == holder or old @holders.has(other))
  }

  if not @holders.has(holder) { @holders.push(holder) }
  @has_unused_press = true
}

pub fn Button.release(edit self, holder: Holder) {
  claim @has_unused_press == old @has_unused_press
  claim every other: Holder {
    @holders.has(other) == (other != holder and old @holders.has(other))
  }

  @holders.retain(other => other != holder)
}

pub fn Button.release_all(edit self) {
  claim not @is_down() and @has_unused_press == old @has_unused_press

  @holders.clear()
}

// Afterward, only a button that's still down pours hot.
pub fn Button.forget_ended_press(edit self) {
  claim @has_unused_press == (old @has_unused_press and @is_down()) and @holders == old @holders

  if not @is_down() { @has_unused_press = false }
}

// The water to let in now. A press that came and went since the last time still counts, once.
pub fn Button.take_feed(edit self) -> Heat {
  claim (result == :hot) == (old @is_down() or old @has_unused_press)
  claim not @has_unused_press and @holders == old @holders

  is_hot = @is_down() or @has_unused_press
  @has_unused_press = false
  if is_hot { :hot } else { :cold }
}
