// A day played from opening to closing time: the water that the button feeds it, and its one pull
// of the chain. It keeps both, so that the day can be played again.
import ./button { Button }
import ./forecast { Route }
import ./guests { Guest }
import ./pipe { Draw, Pipe }
import ./routine { Beat }
import ./shift { Shift }
import ./water { Heat }
import ./week { Day }

part motion, rerun

pub type Game {
  pub readonly day: Day,
  pub readonly route: Route,
  pub readonly shift: Shift,
  // The kind of water that was fed in each beat so far, whether or not any entered.
  pub readonly feeds: List<Heat>,
  // A day that's been played again, in whole or in part, earns nothing.
  pub readonly is_rerun: Bool = false,
  // The pipe as it was before the water last moved, and the beat in which it did, for motion.stet.
  earlier: Pipe,
  moved_in: Beat,
  // The shift at opening, and after each beat since.
  past: ProofOnly<List<Shift>>,
}
  // Nobody bathes after closing time.
  claim @shift.beat <= @day.beats()
  claim if @shift.pulled_at is some(start) { start <= @shift.beat and start < @day.beats() }
  // Each beat follows from the last, its feed and the chain. Saying that the call returns has that
  // proved, where it would otherwise be assumed.
  claim @feeds.size == @shift.beat
  claim @past.size == @feeds.size + 1
  claim identical(@past[0], @day.shift())
  claim identical(@shift, pulled_if(@past[@feeds.size], @shift.pulled_at == @feeds.size))
  claim every beat, feed in @feeds {
    was = pulled_if(@past[beat], @shift.pulled_at == beat)
    stepped(was, feed) returns _ and identical(@past[beat + 1], stepped(was, feed))
  }

fn pulled_if(take now: Shift, is_pulled: Bool) -> Shift {
  if is_pulled { now.pull() }
  now
}

fn stepped(take now: Shift, feed: Heat) -> Shift {
  claim never panics
  claim terminates

  now.step(feed)
  now
}

pub fn Game.new(day: Day) -> Game {
  claim result.day == day and result.shift == day.shift() and not result.is_rerun

  Game {
    day,
    route: Route(day),
    shift: day.shift(),
    feeds: [],
    earlier: Pipe(),
    moved_in: 0,
    past: proof_only([day.shift()]),
  }
}

pub fn Game.is_over(self) -> Bool {
  claim result == (@shift.beat == @day.seconds * 4)

  @shift.beat >= @day.beats()
}

pub fn Game.seconds_left(self) -> Int { @day.seconds_left(@shift.beat) }

pub fn Game.step(edit self, edit button: Button) {
  spec is_hot = old button.is_down() or old button.has_unused_press

  // Until closing time, it plays exactly one beat, with the water that the button asks for.
  claim if old @is_over() {
    identical(self, old self)
  } else {
    @shift.follows(old @shift, if is_hot { :hot } else { :cold })
  }

  claim @day == old @day and identical(@route, old @route)

  // What has been poured stays poured, and practice never turns into a real day.
  claim @feeds[..old @feeds.size] == old @feeds and @is_rerun == old @is_rerun

  // No hot water enters that the player didn't ask for, and no cold while the button is down.
  claim if not is_hot { @shift.pipe.poured(:hot) == old @shift.pipe.poured(:hot) }
  claim if is_hot { @shift.pipe.poured(:cold) == old @shift.pipe.poured(:cold) }

  // A press lasts until water enters, and no longer.
  claim button.has_unused_press
    == (old button.has_unused_press and @shift.pipe.entered == old @shift.pipe.entered)
  claim button.holders == old button.holders

  if @is_over() { return }

  // A press isn't used up by a beat in which no water enters.
  if @shift.is_dry(@shift.beat) {
    @pour(:cold)
    prove @shift.pipe.entered == old @shift.pipe.entered

    // Nothing entered, so a hot feed would have done just the same.
    prove @shift.follows(old @shift, :hot)
  } else {
    @pour(button.take_feed())
  }
}

// Pulls the fern's chain, unless it has been pulled already or the day is over.
pub fn Game.pull(edit self) {
  spec is_allowed = old @shift.pulled_at is none and not old @is_over()
  claim if is_allowed { @shift.pulled_at == @shift.beat } else { identical(self, old self) }

  // The pull itself moves no water, takes no time, and never turns a real day into practice.
  claim identical(@shift.pipe, old @shift.pipe) and identical(@shift.bathers, old @shift.bathers)
  claim @day == old @day and @feeds == old @feeds and @is_rerun == old @is_rerun

  if not @has_pull_left() { return }
  @shift.pull()
  @route = Route(@day, pulled_at: @shift.pulled_at)
}

pub fn Game.has_pull_left(self) -> Bool { @shift.pulled_at is none and not @is_over() }

fn Game.pour(edit self, feed: Heat) {
  proved require not @is_over()

  if not @shift.is_dry(@shift.beat) {
    @earlier = copy @shift.pipe
    @moved_in = @shift.beat
  }

  @shift.step(feed)
  @feeds.push(feed)
  @past = proof_only(@past + [@shift])
}

// Who will get a measure, if anyone will.
pub fn Game.guest_for(self, serial: Int) -> Guest? {
  @route.taker(serial).map(taker => @shift.bathers[taker].booking.guest)
}
