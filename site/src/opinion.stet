// What the guests make of their day, and the rubber ducks that it earns.
import ./guests { Guest, reading }
import ./shift { Bather }

pub type Percent = Int where 0 <= it <= 100
pub type Ducks = Int where 0 <= it <= 3

// How many beats a guest spent in each kind of water.
pub data Opinion { guest: Guest, pleasant: Size, too_cold: Size, too_hot: Size }

pub type Verdict = delighted | content | chilled | cooked | seesawed

pub fn Opinion.of(bather: Bather) -> Opinion {
  // Each beat is judged once, by what this guest likes and what their own thermometer showed.
  spec who = bather.booking.guest
  claim result.guest == who
  claim result.beats() == bather.history.size
  claim result.pleasant
    == bather.history.count(tub => (reading(tub) - who.favorite).abs() <= who.leeway)
  claim result.too_cold == bather.history.count(tub => reading(tub) < who.favorite - who.leeway)
  claim result.too_hot == bather.history.count(tub => reading(tub) > who.favorite + who.leeway)

  guest = bather.booking.guest
  Opinion {
    guest,
    pleasant: bather.history.count(tub => guest.feeling(tub) == :pleasant),
    too_cold: bather.history.count(tub => guest.feeling(tub).is_too_cold()),
    too_hot: bather.history.count(tub => guest.feeling(tub).is_too_hot()),
  }
}

pub fn Opinion.beats(self) -> Int { @pleasant + @too_cold + @too_hot }

// The share of the time that was pleasant, rounded down.
pub fn Opinion.comfort(self) -> Percent {
  spec whole = @pleasant + @too_cold + @too_hot
  claim (result == 100) == (@too_cold + @too_hot == 0)
  claim result * whole <= @pleasant * 100
  claim if whole > 0 { @pleasant * 100 < (result + 1) * whole }

  if @beats() == 0 { 100 } else { @pleasant * 100 / @beats() }
}

// The comfort that earns each duck.
pub const duck_marks: List<Percent> = [60, 80, 95]

fn Opinion.ducks(self) -> Ducks { duck_marks.count(mark => @comfort() >= mark) }

// A guest who complains names whichever fault took up two thirds of the trouble, or else both.
pub fn Opinion.verdict(self) -> Verdict {
  claim (result == :delighted) == (@comfort() >= 95)
  claim (result == :content) == (80 <= @comfort() < 95)
  claim (result == :chilled) == (@comfort() < 80 and 3 * @too_cold >= 2 * (@too_cold + @too_hot))
  claim (result == :cooked) == (@comfort() < 80 and 3 * @too_hot >= 2 * (@too_cold + @too_hot))

  // Nobody complains of something that never happened to them.
  claim if result is :chilled | :seesawed { @too_cold > 0 }
  claim if result is :cooked | :seesawed { @too_hot > 0 }

  if @ducks() == 3 { return :delighted }
  if @ducks() == 2 { return :content }
  if @too_cold >= 2 * @too_hot { return :chilled }
  if @too_hot >= 2 * @too_cold { :cooked } else { :seesawed }
}

// A day is only as good as its least happy guest.
pub fn ducks(opinions: [Opinion]) -> Ducks {
  claim (result >= 1) == opinions.all(opinion => opinion.comfort() >= 60)
  claim (result >= 2) == opinions.all(opinion => opinion.comfort() >= 80)
  claim (result == 3) == opinions.all(opinion => opinion.comfort() >= 95)

  duck_marks.count(mark => opinions.all(opinion => opinion.comfort() >= mark))
}
