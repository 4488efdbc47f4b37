// Writes a town out as a city's files, in any of the ways that a spreadsheet might, and loads it.
import sim
import ./city { City }
import ./city_files
import ./towns { Elevator, Junction, Link }

pub data Spot { name: Text, kind: Text, junction: Junction }

type Dialect { separator: Text, point: Text, line_end: Text, is_backwards: Bool }

fn any_dialect() -> Dialect {
  separator = sim.one_of([",", ";", "\t"])
  Dialect {
    separator,
    point: if separator == "," { "." } else { sim.one_of([".", ","]) },
    line_end: sim.one_of(["\n", "\r\n"]),
    is_backwards: sim.one_of([false, true]),
  }
}

fn Dialect.row(self, cells: [Text]) -> Text {
  (if @is_backwards { cells.reversed() } else { cells }).join(@separator) + @line_end
}

fn Dialect.figure(self, tenths: Int?) -> Text {
  known = tenths else return ""
  "{if known < 0 { "-" } else { "" }}{known.abs() / 10}{@point}{known.abs() % 10}"
}

// The name as someone else might type it: in another case, with other accents, and with spaces of
// any kind added or left out anywhere.
pub fn respelled(name: Str) -> Text {
  gaps = [" ", "", "  ", "\u{a0}", "\u{2009}", "\u{3000}", "\u{200b}", " \u{200b}"]
  var spelling = ""
  for letter in name.chars {
    spelling.add(match letter {
      ' ' => sim.one_of(gaps)
      'E' | 'e' => sim.one_of(["e", "E", "é", "E\u{302}"])
      'o' => sim.one_of(["o", "O", "ó", "o\u{ad}"])
      else => "{letter}"
    })

    if Sim.below(8) == 7 { spelling.add(sim.one_of(gaps)) }
  }

  spelling
}

// Things have the names that `towns.town` gives to `model.as_loaded(links)`. A junction only exists
// if a link touches it.
pub fn load(links: [Link], spots: [Spot] = []) -> City {
  dialect = any_dialect()
  var segments = dialect.row([
    "name", "from", "to", "length_m", "slope_percent", "surface", "curb_up_cm", "curb_down_cm",
  ])
  var elevators = dialect.row(["name", "from", "to", "rise_m"])
  var named = List<Elevator>()
  for number, given in links.sorted_by(row => row.kind is :lift(_)) {
    (from, to) = ("Corner {given.from}", "Corner {given.to}")
    if given.kind is :lift(elevator) {
      // An elevator is shown by the name in its first row.
      name = if named.has(elevator) {
        respelled("Elevator {elevator}")
      } else {
        "Elevator {elevator}"
      }

      named.push(elevator)

      // A ride may be written from either end.
      elevators.add(
        dialect.row(
          if sim.one_of([true, false]) {
            [name, from, to, "{given.length}"]
          } else {
            [name, to, from, "-{given.length}"]
          }
        )
      )
    } else {
      street = towns.figures(given.kind)
      segments.add(dialect.row([
        "Link {number}",
        from,
        to,
        "{given.length}",
        dialect.figure(street.slope),
        street.surface?.name else "",
        dialect.figure(street.curb_up),
        dialect.figure(street.curb_down),
      ]))
    }
  }

  var places = dialect.row(["name", "kind", "junction"])
  for spot in spots {
    places.add(dialect.row([spot.name, spot.kind, "Corner {spot.junction}"]))
  }

  city_files.parse(segments, elevators, places) catch e { panic("{e.file}:{e.line}: {e.message}") }
}
