// Entries that the tests of several screens type.
import ../fields { Field }
import ./harness { typing }

// These give a Height of 1592 ft.
pub const glide = typing([(:distance, "5"), (:descent_angle, "3")])

// This is a conflict.
pub const too_high = glide + typing([(:height, "2000")])

// This is ready to export.
pub const calm = glide
  + typing([(:elevation, "400"), (:airspeed, "140"), (:runway_heading, "240"), (:wind_speed, "0")])

// So is this, the first example in README.md. It releases the Distance.
pub const readme_example = too_high
  + "r\r"
  + typing([(:elevation, "400"), (:airspeed, "140"), (:runway_heading, "240"), (:wind_speed, "0")])

// These are a finished setup that uses the air.
pub const hot_and_high: List<(Field, Str)> = [
  (:distance, "5"),
  (:descent_angle, "3"),
  (:elevation, "5434"),
  (:temperature, "30"),
  (:indicated_airspeed, "140"),
  (:runway_heading, "170"),
  (:wind_speed, "0"),
]
