import ./button { Button }
import ./plain_day { PlainDay, Touch, Tugs }
import ./week { Day }

type Beats = Int where 1 <= it <= 12

fn is_within(found: [Stretch], beat: Int) -> Bool { found.any(it => it.start <= beat < it.end) }

test "on any day, each latest measure and each stretch is as the plain rules say" (
  day: Day,
  habits: List<(Touch, Beats)>,
  tugs: Tugs,
) {
  touches = habits.flat_map(((touch, beats)) => List.filled(beats, touch)) + [Touch.let_go]
  var game = Game(day), button = Button(), plain = PlainDay(day), entering = List<Heat?>()
  for beat in 0..day.seconds * 4 {
    touch = touches[beat % touches.size]
    if touch == :tap or (touch == :hold and not plain.is_held) { button.press(:pointer(1)) }
    if touch != :hold { button.release(:pointer(1)) }
    if tugs.has(beat) {
      game.pull()
      plain.pull()
    }

    game.step(edit button)
    plain.play(touch)
    entering.push(if plain.poured_at[0] == beat { plain.pipe[0] } else { none })
    for tub in plain.tubs {
      expect source(game.shift, tub.booking.slot) == match tub.latest {
        none => Source.nothing_drawn
        some((_, none)) => Source.there_at_opening
        some((heat, some(at))) => Source.poured(heat, at)
      }
    }
  }

  poured = hot_pours(game)
  for beat, heat in entering {
    is_between =
      0 < beat < entering.size - 1 and entering[beat - 1] == :hot and entering[beat + 1] == :hot
    expect is_within(poured, beat) == (heat == :hot or (heat is none and is_between))
  }

  for i, tub in plain.tubs {
    (hot, cold) = (too_hot(game.shift.bathers[i]), too_cold(game.shift.bathers[i]))
    for beat, degrees in tub.shown {
      expect is_within(hot, beat) == (degrees > tub.guest().favorite + tub.guest().leeway)
      expect is_within(cold, beat) == (degrees < tub.guest().favorite - tub.guest().leeway)
    }
  }
}
