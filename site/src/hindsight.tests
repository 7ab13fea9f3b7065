import ./plain_day { Tugs }
import ./sample_days { Habits, play_habits }
import ./week { Day }

fn is_within(found: [Stretch], beat: Int) -> Bool { found.any(it => it.start <= beat < it.end) }

test "on any day, each latest measure and each stretch is as the plain rules say" (
  day: Day,
  habits: Habits,
  tugs: Tugs,
) {
  var entering = List<Heat?>()
  (game, plain) = play_habits(day, habits, tugs, (now, model) => {
    entering.push(if model.poured_at[0] == model.beat - 1 { model.pipe[0] } else { none })
    for tub in model.tubs {
      expect source(now.shift, tub.booking.slot) == match tub.latest {
        none => Source.nothing_drawn
        some((_, none)) => Source.there_at_opening
        some((heat, some(at))) => Source.poured(heat, at)
      }
    }
  })

  poured = hot_pours(game)
  for beat, heat in entering {
    is_between =
      0 < beat < entering.size - 1 and entering[beat - 1] == :hot and entering[beat + 1] == :hot
    expect is_within(poured, beat) == (heat == :hot or (heat is none and is_between))
  }

  for i, tub in plain.tubs {
    (hot, cold) = (too_hot(game.shift.bathers[i]), too_cold(game.shift.bathers[i]))
    for beat, degrees in tub.shown {
      expect is_within(hot, beat) == (degrees > tub.guest().favorite + tub.guest().leeway)
      expect is_within(cold, beat) == (degrees < tub.guest().favorite - tub.guest().leeway)
    }
  }
}
