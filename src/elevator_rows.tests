// Writes random files of elevators, and compares what's loaded with the heights that they give.
import sim
import unicode
import ./model
import ./town_files { respelled }
import ./towns { Link, junction_count, view_at_top }

const stops = ["Home", "Top", "Foot", "Mid", "mid", "Água"]

// This makes the start and the place exist, and is too steep to use.
const cliff = "Cliff,Home,Top,10,50"

test "a file is refused at the first row that disagrees with its elevator's heights" (_run: u8) {
  for _ in 0..20 { check_random_rows() }
}

// With so few rises, a row that closes a loop often agrees by chance.
fn check_random_rows() {
  var links = List<Link>(), lines = List<Text>(), names = Map<Int, Text>()
  for at in 0..12 {
    (elevator, from, rise) = (Sim.below(5) / 4, Sim.below(junction_count), Sim.below(5) - 2)
    to = (from + 1 + Sim.below(11) / 2) % junction_count
    name = respelled("Elevador {elevator}")
    first_name = names.get_or_insert(elevator, unicode.nfc(unicode.trim(name)))
    lines.push("{name},{stops[from]},{stops[to]},{rise}")
    if model.rise(links, elevator, from, to) is some(implied) and implied != rise {
      _ = view_at_top([cliff], [lines.join("\n")]) catch e {
        expect (e.file, e.line) == ("elevators.csv", at + 2)
        expect e.message.contains(first_name) and e.message.contains("a rise of {implied} from")
        return
      }

      panic("these were loaded:\n{lines.join("\n")}")
    }

    links.push(towns.lift(elevator, from, to, rise))
  }

  expect view_at_top([cliff], [lines.join("\n")]).elevators == names.values()
}
