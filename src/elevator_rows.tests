// Writes random files of elevators, and compares what's loaded with the heights that they give.
import sim
import unicode
import ./city { City }
import ./city_rows { paved_city }
import ./limits { Conditions, Limits }
import ./model
import ./planner { Planner }
import ./survey { Survey }
import ./town_files { respelled }
import ./towns { Link, junction_count }
import ./ways { Tenths }

const stops = ["Home", "Top", "Foot", "Mid", "mid", "Água"]

// This makes the start and the place exist, and is too steep to use.
const cliff = "Cliff,Home,Top,10,50"

test "a file is refused at the first row that disagrees with its elevator's heights" (_run: u8) {
  for _ in 0..20 { check_random_rows() }
}

// With so few rises, a row that closes a loop often agrees by chance.
fn check_random_rows() {
  var links = List<Link>(), lines = List<Text>(), names = Map<Int, Text>()
  for at in 0..12 {
    (elevator, from, rise) = (Sim.below(5) / 4, Sim.below(junction_count), Sim.below(5) - 2)
    to = (from + 1 + Sim.below(11) / 2) % junction_count
    name = respelled("Elevador {elevator}")
    first_name = names.get_or_insert(elevator, unicode.nfc(unicode.trim(name)))
    lines.push("{name},{stops[from]},{stops[to]},{rise}")
    if model.rise(links, elevator, from, to) is some(implied) and implied != rise {
      _ = paved_city([cliff], [lines.join("\n")]) catch e {
        expect (e.file, e.line) == ("elevators.csv", at + 2)
        expect e.message.contains(first_name) and e.message.contains("a rise of {implied} from")
        return
      }

      panic("these were loaded:\n{lines.join("\n")}")
    }

    links.push(towns.lift(elevator, from, to, rise))
  }

  expect paved_city([cliff], [lines.join("\n")]).elevators == names.values()
}

type Stop { name: Text, height: Tenths }

// Some stops of one elevator that its rows link.
type Shaft { elevator: Text, stops: List<Stop> }

// There are few heights, so that stops are often level and routes often tie.
fn any_stops() -> List<Stop> {
  stops.map(name => Stop { name, height: Tenths.units(sim.one_of([0, 100, 200, 300, -1])) })
}

fn any_shafts(elevator: Str, junctions: [Stop]) -> List<Shaft> {
  var shafts = List.filled(3, Shaft { elevator, stops: [] })
  for stop in junctions { shafts[sim.one_of([0, 0, 0, 1, 2])].stops.push(stop) }
  shafts
}

fn shuffled<T: Copy>(items: [T]) -> List<T> {
  var mixed = List<T>()
  for item in items { mixed.insert(Sim.below(mixed.size + 1), item) }
  mixed
}

// Any rows that give these shafts. Each stop is tied to an earlier one, and some rows add nothing.
fn any_rows(shafts: [Shaft]) -> Text {
  var rows = List<Text>()
  for shaft in shafts {
    order = shuffled(shaft.stops)
    for at, stop in order {
      rows.push(any_row(shaft.elevator, stop, sim.one_of(order[..max(at, 1)])))
      if Sim.below(3) == 2 { rows.push(any_row(shaft.elevator, stop, sim.one_of(order))) }
    }
  }

  shuffled(rows).join("\n")
}

fn any_row(elevator: Str, one: Stop, other: Stop) -> Text {
  (from, to) = if Sim.below(2) == 0 { (one, other) } else { (other, one) }
  "{respelled(elevator)},{from.name},{to.name},{to.height - from.height}"
}

fn number_of(city: City, name: Str) -> Size {
  city.junctions.find_where(other => other == name) else panic("every stop is a junction")
}

// The junction at the end of each leg.
fn passed(city: City, route: [Size]) -> List<Text> {
  route.map(leg => city.junctions[city.network.edges[leg].to])
}

test "a ride covers the height between its ends, and passes just the stops between" (_run: u8) {
  shafts = any_shafts("Elevador", any_stops())
  city = Frozen.of(paved_city([cliff], [any_rows(shafts)]))
  for shaft in shafts {
    for from in shaft.stops {
      planner = Planner.new(Survey.new(city, Conditions {}, number_of(city.value, from.name)))
      expect planner.survey.reach.count(reach => reach == :there_and_back) == shaft.stops.size
      for to in shaft.stops { check_ride(planner, shaft, from, to) }
    }
  }
}

fn check_ride(planner: Planner, shaft: Shaft, from: Stop, to: Stop) {
  city = planner.survey.city.value
  (low, high) = (min(from.height, to.height), max(from.height, to.height))
  end = number_of(city, to.name)
  expect planner.length(end, :away) == high - low
  names = passed(city, planner.trip(end).there)
  for stop in shaft.stops {
    if low < stop.height < high { expect names.has(stop.name) }
    if stop.height < low or stop.height > high { expect not names.has(stop.name) }
  }
}

test "the same stops give the same trips, however their rows are written" (_run: u8) {
  junctions = any_stops()
  shafts = any_shafts("Elevador 1", junctions) + any_shafts("Elevador 2", junctions)
  sidewalks = List.filled_by(sim.one_of([2, 4, 8]), at => {
    ends = "{sim.one_of(stops)},{sim.one_of(stops)}"
    "Rua {at},{ends},{sim.one_of([10, 20])},{sim.one_of([0, 5, -5, 8])}"
  })

  rows = sidewalks.map(sidewalk => sidewalk[..])
  (one, other) = (paved_city(rows, [any_rows(shafts)]), paved_city(rows, [any_rows(shafts)]))
  for has_climbing_limit in [false, true] {
    conditions = Conditions {
      limits: Limits { slope_down: 8, max_climbing: 0.5, has_climbing_limit },
    }

    for start in stops {
      expect trips_from(one, conditions, start) == trips_from(other, conditions, start)
    }
  }
}

// This has the routes too. If a tie between two went another way, that could decide whether her
// usual routes fit her limit on climbing, and so change her distances.
fn trips_from(city: City, conditions: Conditions, start: Str) -> List<Text> {
  planner = Planner.new(Survey.new(Frozen.of(city), conditions, number_of(city, start)))
  stops.map(name => {
    end = number_of(city, name)
    if not planner.survey.is_reachable(end) { return "{planner.survey.reach[end]}" }
    trip = planner.trip(end)
    lengths = (planner.length(end, :away), planner.length(end, :toward))
    "{lengths} by {passed(city, trip.there + trip.back)}, {planner.survey.is_flagged(end)}"
  })
}
