// The attendant plays the game by the chalk marks, as a person could. She keeps the baths going
// until the player takes over, and the tests use her to show that every day can be won.
import ./button { Button }
import ./forecast { Route }
import ./game { Game }
import ./shift { Shift }
import ./tub
import ./water { Heat, degree }

// She leaves the button as it is until changing it is worth this much, so she pours in stretches.
const reluctance = 3 * degree * degree

// Sets the button for the game's next beat.
pub fn work_the_button(game: Game, edit button: Button) {
  last_feed: Heat = if button.is_down() { :hot } else { :cold }
  button = Button()
  if choose(game.shift, game.route, game.day.beats(), last_feed) == :hot {
    button.press(:attendant)
  }
}

pub fn choose(now: Shift, route: Route, closing: Int, last_feed: Heat) -> Heat {
  other: Heat = if last_feed == :hot { :cold } else { :hot }
  is_better = upset(now, route, closing, other) + reluctance < upset(now, route, closing, last_feed)
  if is_better { other } else { last_feed }
}

// How far from their favorites the tubs would be heading, if this beat's water were `feed`.
fn upset(now: Shift, route: Route, closing: Int, feed: Heat) -> Int {
  var heading = forecast.outlook(now, closing)
  for taker in route.next_beats_takers(now) { heading[taker] = tub.mixed(heading[taker], feed) }

  var total = 0
  for i, bather in now.bathers {
    total += (heading[i] - bather.booking.guest.favorite * degree).pow(2)
  }

  total
}
