// The geometry that links the fields. Each relation has one rule for each way of solving it.
import ./fields { Field }

const feet_per_mile = 1852.0 / 0.3048
const seconds_per_hour = 3600.0
const seconds_per_minute = 60.0

// One knot, in feet a minute.
const knot = feet_per_mile / 60.0

pub table Rule          | target: Field  | inputs: [Field]                 | formula: Str {
  height_by_slope       | :height        | [:distance, :descent_angle]     | "distance × tan(descent angle)"
  distance_by_slope     | :distance      | [:height, :descent_angle]       | "height ÷ tan(descent angle)"
  slope_by_lengths      | :descent_angle | [:distance, :height]            | "atan(height ÷ distance)"
  distance_by_time      | :distance      | [:time, :ground_speed]          | "ground speed × time"
  time_by_distance      | :time          | [:distance, :ground_speed]      | "distance ÷ ground speed"
  speed_by_time         | :ground_speed  | [:distance, :time]              | "distance ÷ time"
  height_by_time        | :height        | [:time, :descent_rate]          | "descent rate × time"
  time_by_height        | :time          | [:height, :descent_rate]        | "height ÷ descent rate"
  rate_by_time          | :descent_rate  | [:height, :time]                | "height ÷ time"
  rate_by_slope         | :descent_rate  | [:descent_angle, :ground_speed] | "ground speed × tan(descent angle)"
  speed_by_slope        | :ground_speed  | [:descent_angle, :descent_rate] | "descent rate ÷ tan(descent angle)"
  slope_by_speeds       | :descent_angle | [:ground_speed, :descent_rate]  | "atan(descent rate ÷ ground speed)"
  altitude_by_sum       | :altitude      | [:height, :elevation]           | "runway elevation + height"
  height_by_altitude    | :height        | [:elevation, :altitude]         | "altitude − runway elevation"
  elevation_by_altitude | :elevation     | [:height, :altitude]            | "altitude − height"
}

// `of` gives the amount of each of the rule's inputs, which is within that field's range.
pub fn Rule.apply(self, of: fn(Field) -> F64) -> F64 {
  match self {
    :height_by_slope => of(:distance) * feet_per_mile * tan(of(:descent_angle))
    :distance_by_slope => of(:height) / tan(of(:descent_angle)) / feet_per_mile
    :slope_by_lengths => angle(of(:height), of(:distance) * feet_per_mile)
    :distance_by_time => of(:ground_speed) * of(:time) / seconds_per_hour
    :time_by_distance => of(:distance) / of(:ground_speed) * seconds_per_hour
    :speed_by_time => of(:distance) / of(:time) * seconds_per_hour
    :height_by_time => of(:descent_rate) * of(:time) / seconds_per_minute
    :time_by_height => of(:height) / of(:descent_rate) * seconds_per_minute
    :rate_by_time => of(:height) / of(:time) * seconds_per_minute
    :rate_by_slope => of(:ground_speed) * knot * tan(of(:descent_angle))
    :speed_by_slope => of(:descent_rate) / tan(of(:descent_angle)) / knot
    :slope_by_speeds => angle(of(:descent_rate), of(:ground_speed) * knot)
    :altitude_by_sum => of(:elevation) + of(:height)
    :height_by_altitude => of(:altitude) - of(:elevation)
    :elevation_by_altitude => of(:altitude) - of(:height)
  }
}

fn tan(degrees: F64) -> F64 { degrees.to_radians().tan() }

fn angle(opposite: F64, adjacent: F64) -> F64 { opposite.atan2(adjacent).to_degrees() }
