// The regulars, and how each feels about a tub.
import ./water { Temperature, degree }

// A guest is pleased within `leeway` degrees of their `favorite` temperature.
pub table Guest | title: Str    | nickname: Str | favorite: Int | leeway: Int {
  capybara      | "Mr. Yuzu"    | "Yuzu"        | 41            | 4
  penguin       | "Admiral Pip" | "Pip"         | 12            | 4
  frog          | "Fenwick"     | "Fenwick"     | 27            | 4
  monkey        | "Granny Momo" | "Momo"        | 47            | 4
  walrus        | "Baron Tusk"  | "Tusk"        | 18            | 4
  cat           | "The Duchess" | "Duchess"     | 35            | 3
}

pub type Feeling = freezing | chilly | pleasant | stuffy | scalded

// This many degrees outside what they like, a guest is no longer polite about it.
const patience = 5

pub fn Guest.lowest(self) -> Int { @favorite - @leeway }
pub fn Guest.highest(self) -> Int { @favorite + @leeway }

// What a thermometer shows, to the nearest degree.
pub fn reading(temperature: Temperature) -> Int {
  claim -degree / 2 <= temperature - result * degree < degree / 2

  (temperature + degree / 2) / degree
}

// Guests go by the thermometer, so that nobody complains while it shows a number that they like.
pub fn Guest.feeling(self, tub: Temperature) -> Feeling {
  claim (result == :pleasant) == ((reading(tub) - @favorite).abs() <= @leeway)
  claim result.is_too_cold() == (reading(tub) < @favorite - @leeway)
  claim result.is_too_hot() == (reading(tub) > @favorite + @leeway)

  degrees = reading(tub)
  if degrees < @lowest() - patience { return :freezing }
  if degrees < @lowest() { return :chilly }
  if degrees > @highest() + patience { return :scalded }
  if degrees > @highest() { return :stuffy }
  :pleasant
}

pub fn Feeling.is_too_cold(self) -> Bool { self is :freezing | :chilly }
pub fn Feeling.is_too_hot(self) -> Bool { self is :stuffy | :scalded }
