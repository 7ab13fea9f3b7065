// The guest book: a sheet for each day that's been played to its end, and the ducks that were
// earned.
import json { Json }
import ./guests
import ./opinion { Ducks, Opinion }
import ./pipe
import ./routine { beats_per_second }
import ./shift { Bather, Shift }
import ./water { Heat, coldest, degree, hottest }
import ./week { Day }

// Older sheets are dropped, since a browser has only so much room.
pub const max_sheets = 50

// `readings` has what the tub's thermometer showed at the end of each second.
pub data Entry { opinion: Opinion, readings: List<Int> }

// The measures that the player poured, and those that came out.
pub data Ledger { hot: Int, cold: Int, to_tubs: Int, to_fern: Int }

// The player knows this as a page of the book. The code goes by the name that it's saved under.
//
// A day is played by eye if the chalk marks never showed once it had begun. `pours` is for
// replay.stet, and an older sheet has none.
pub data Sheet {
  day: Day,
  is_by_eye: Bool,
  entries: List<Entry>,
  ledger: Ledger,
  pours: Text? = none,
}

pub data Award { day: Day, ducks: Ducks, is_by_eye: Bool }

// `got_wet` says that some of the text that this was read from was lost. It isn't saved.
pub data Book {
  sheets: List<Sheet> = [],
  torn_out: Size = 0,
  awards: List<Award> = [],
  got_wet: Bool = false,
}

pub Sheet is Json
pub Award is Json

pub Book is Json {
  is_saved = true
  skip got_wet
}

pub fn Sheet.of(day: Day, finished: Shift, is_by_eye: Bool) -> Sheet {
  claim result.day == day and result.is_by_eye == is_by_eye

  // Every bather signs, and for their own tub.
  claim result.entries.size == finished.bathers.size
  claim every i, bather in finished.bathers { is_signed_by(result.entries[i], bather) }

  // A sheet that the game wrote is never taken for a damaged one.
  claim if not finished.bathers.is_empty() { result.is_sound() }

  // The ledger balances, and each of its figures counts what it says.
  spec ledger = result.ledger
  claim ledger.hot + ledger.cold == ledger.to_tubs + ledger.to_fern
  claim ledger.hot == finished.pipe.poured(:hot) and ledger.cold == finished.pipe.poured(:cold)
  claim ledger.to_fern == finished.pipe.draws.count(draw => draw.slot == pipe.length - 1)
  claim ledger.to_tubs
    == finished.pipe.draws.count(draw => finished.bathers.any(it => it.booking.slot == draw.slot))

  Sheet { day, is_by_eye, entries: finished.bathers.map(entry_for), ledger: ledger_for(finished) }
}

spec fn is_signed_by(entry: Entry, bather: Bather) -> Bool {
  entry.opinion == Opinion.of(bather)
    and entry.readings.size == bather.history.size / 4
    and every second, shown in entry.readings {
      shown == guests.reading(bather.history[4 * second + 3])
    }
}

fn entry_for(bather: Bather) -> Entry {
  claim is_signed_by(result, bather)

  var readings = List<Int>()
  for end in beats_per_second..=bather.history.size by beats_per_second {
    readings.push(guests.reading(bather.history[end - 1]))
  }

  Entry { opinion: Opinion.of(bather), readings }
}

fn ledger_for(finished: Shift) -> Ledger {
  claim result.hot == finished.pipe.poured(:hot) and result.cold == finished.pipe.poured(:cold)

  draws = finished.pipe.draws
  everything = finished.pipe.measures + draws.map(draw => draw.measure)
  poured = everything.filter(measure => measure.serial >= pipe.length)
  prove every heat: Heat {
    poured.count(it => it.heat == heat) == everything.count(it => pipe.was_poured(it, heat))
  }

  prove every heat: Heat {
    draws.map(draw => draw.measure).count(it => pipe.was_poured(it, heat))
      == draws.count(draw => pipe.was_poured(draw.measure, heat))
  }

  Ledger {
    hot: poured.count(measure => measure.heat == :hot),
    cold: poured.count(measure => measure.heat == :cold),
    to_tubs: draws.count(draw => draw.slot != shift.drain),
    to_fern: draws.count(draw => draw.slot == shift.drain),
  }
}

pub fn Sheet.is_sound(self) -> Bool {
  claim result
    == (@entries.size > 0 and every entry in @entries {
      every shown in entry.readings { 5 <= shown <= 60 }
    })

  not @entries.is_empty()
    and @entries.all(entry => entry.readings.all(it => coldest / degree <= it <= hottest / degree))
}

pub fn Sheet.ducks(self) -> Ducks {
  claim (result >= 1) == @entries.all(entry => entry.opinion.comfort() >= 60)
  claim (result >= 2) == @entries.all(entry => entry.opinion.comfort() >= 80)
  claim (result == 3) == @entries.all(entry => entry.opinion.comfort() >= 95)

  opinion.ducks(@entries.map(entry => entry.opinion))
}

pub fn Book.add(edit self, sheet: Sheet) {
  spec earned = Award { day: sheet.day, ducks: sheet.ducks(), is_by_eye: sheet.is_by_eye }

  // The new sheet goes last. Only a full book loses one, which is its oldest, and no sheet's number
  // changes.
  spec lost = Int(old @sheets.size >= 50)
  claim @sheets == (old @sheets)[lost..] + [sheet]
  claim @torn_out == old @torn_out + lost

  // No later day, however bad, takes away an award, and none is given that wasn't earned.
  claim every award: Award {
    @awards.has(award) == (old @awards.has(award) or award == earned)
  }

  award = Award { day: sheet.day, ducks: sheet.ducks(), is_by_eye: sheet.is_by_eye }
  if not @awards.has(award) { @awards.push(award) }
  if @sheets.size >= max_sheets {
    _ = @sheets.remove(0)
    @torn_out += 1
  }

  @sheets.push(sheet)
}

// The most ducks that a day has earned. It's none if the day has never been finished.
pub fn Book.best(self, day: Day) -> Ducks? {
  claim (result is none) == @awards.all(award => award.day != day)
  claim if result is some(most) {
    @awards.any(award => award.day == day and award.ducks == most)
      and @awards.all(award => award.day != day or award.ducks <= most)
  }

  @awards.filter(award => award.day == day).map(award => award.ducks).max()
}

pub fn Book.is_mastered(self, day: Day) -> Bool {
  claim result == @awards.any(award => award.day == day and award.ducks == 3 and award.is_by_eye)

  @awards.has(Award { day, ducks: 3, is_by_eye: true })
}

// The first day that has yet to earn a duck, or else the last.
pub fn Book.day_to_play(self) -> Day {
  Day.all.first_where(day => (@best(day) else 0) == 0) else Day.sunday
}
