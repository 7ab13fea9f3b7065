// Playing a day again from its feeds and its pull, and the proof that it then goes the same way.
part of game

// The day as it stands after a beat of each of these kinds of water. The pull is made only if it
// drains in one of those beats.
pub fn Game.rerun(day: Day, feeds: [Heat], pulled_at: Beat? = none) -> Game {
  require feeds.size <= day.beats()
  claim result.day == day and result.feeds == feeds and result.is_rerun
  claim result.shift.pulled_at == pull_before(pulled_at, feeds.size)

  var game = Game { ..Game(day), is_rerun: true }
  for beat, feed in feeds {
    invariant game.day == day and game.feeds == feeds[..beat] and game.is_rerun
    invariant game.shift.pulled_at == pull_before(pulled_at, beat)

    if pulled_at == beat { game.pull() }
    game.pour(feed)
  }

  game
}

pub spec fn pull_before(pulled_at: Beat?, beat: Int) -> Beat? {
  if pulled_at is some(start) and start < beat { pulled_at } else { none }
}

// The feeds and the pull alone settle the pipe and every tub.
pub proof fn go_alike(one: Game, other: Game, beats: Beat) {
  require one.day == other.day and one.feeds == other.feeds and beats <= one.feeds.size
  require every beat in 0..beats {
    (one.shift.pulled_at == beat) == (other.shift.pulled_at == beat)
  }

  claim identical(one.past[beats], other.past[beats])

  if beats > 0 { go_alike(one, other, beats - 1) }
}
