// The two kinds of water, and the scale that they're measured on.

// Temperatures are whole thousandths of a degree Celsius, so that a day plays out the same on every
// machine.
pub const degree = 1000

pub const coldest = 5 * degree
pub const hottest = 60 * degree

// No mix can be colder than the well or hotter than the boiler.
pub type Temperature = Int where coldest <= it <= hottest

pub table Heat | temperature: Temperature {
  cold         | coldest
  hot          | hottest
}

// Measures are numbered from 0, in the order in which they entered the pipe.
pub data Measure { key serial: Int, heat: Heat }
