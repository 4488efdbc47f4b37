// Loads a city from rows that a test writes out. Each file's rows follow its usual header, so the
// first is on line 2.
import ./city { City }
import ./city_files

pub const segments_header = "name,from,to,length_m,slope_percent,surface,curb_up_cm,curb_down_cm\n"
pub const elevators_header = "name,from,to,rise_m\n"
pub const places_header = "name,kind,junction\n"

pub fn city_of(segments: [Str], elevators: [Str] = [], places: [Str] = []) -> City {
  city_files.parse(
    segments_header + segments.join("\n"),
    elevators_header + elevators.join("\n"),
    places_header + places.join("\n"),
  )
}

// Like `city_of`, but each sidewalk's row stops after its slope. It's paved, and has no curbs.
pub fn paved_city(
  sidewalks: [Str],
  elevators: [Str] = [],
  places: [Str] = ["View,cafe,Top"],
) -> City {
  segments = sidewalks.map(sidewalk => "{sidewalk},paving,0,0")
  city_of(segments.map(row => row[..]), elevators, places)
}
