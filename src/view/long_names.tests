import sim
import ../city { City }
import ../city_rows { paved_city }
import ../limits { Conditions, Limits }
import ../towns
import ./user { User, at_home, down, escape, page_down, page_up, panel_rows, up, wheel_down }

const north = "Avenida Infante Dom Henrique / Rua do Terreiro do Trigo (north)"
const south = "Avenida Infante Dom Henrique / Rua do Terreiro do Trigo (south)"
const rio = "Pastelaria e Confeitaria Nacional do Rio"
const cais = "Pastelaria e Confeitaria Nacional do Cais"

fn riverside() -> City {
  paved_city(["Avenida,{north},{south},10,0"], places: [
    "{rio},cafe,{north}",
    "{cais},cafe,{south}",
  ])
}

fn at_the_north_end() -> User {
  var her = User.new(Conditions {}, riverside())
  _ = her.types("\r\r")
  her
}

// The highlighted words, on however many lines.
fn highlighted(edit her: User) -> Text { ui.highlighted_text(her.frame()).words().list().join(" ") }

test "she can read all of a long start, and of its junction" {
  (keys, name, junction) = each(("", rio, north), (down, cais, south))
  var her = User.new(Conditions {}, riverside())
  _ = her.types("pastelaria{keys}")
  expect highlighted(edit her) == "{name} cafe at {junction}"
}

test "she can read all of a long name in her list" {
  (keys, name, figures) = each(("", rio, " cafe 0 m 0 m"), (down, cais, " cafe 10 m 10 m"))
  var her = at_the_north_end()
  _ = her.types(keys)
  expect highlighted(edit her).replace(figures, "") == "Places {name}"
}

test "on a small screen the list has a row, and an opened place has its whole name" {
  (keys, name) = each(("", rio), (down, cais))
  var her = at_the_north_end()
  her.session.resize((30, 12))
  _ = her.types(keys)
  expect highlighted(edit her).contains("Pastelaria e Con…")
  expect panel_rows(her.types("\r")).join(" ").contains(name)
}

// Letters that the program never draws by itself. Those of the second kind are two columns wide.
const narrow_letters = 0x1401
const wide_letters = 0x4e00

// No letter is in a name twice, and names that begin 100 apart have none in common.
fn any_name(first_letter: Int) -> Text {
  letters = first_letter + sim.one_of([narrow_letters, wide_letters])
  size = sim.one_of([100, 1 + Sim.below(100), 20 + Sim.below(15)])
  longest_word = sim.one_of([8, 100, 30, 16, 2])
  gap = sim.one_of([" ", " ", "-", "\n", "\t", "\u{2028}"])
  var name = "", word_size = 0
  for at in 0..size {
    if at < size - 1 and word_size > Sim.below(longest_word * 2) {
      name.add(gap)
      word_size = 0
    } else {
      name.push_char(Char.of(u32(letters + at)) else panic("that's a letter"))
      word_size += 1
    }
  }

  name
}

fn letters_in(text: Str) -> List<Char> {
  text.char_list().filter(letter => {
    narrow_letters <= Int(letter) < narrow_letters + 200 or Int(letter) >= wide_letters
  })
}

// A street with a place at each junction, in the order of her list if she starts at the first.
fn any_street(count: Size) -> City {
  var city = City.new()
  for at in 0..count {
    junction = city.add_junction(any_name(100))
    city.add_place(Place { name: any_name(0), kind: "cafe", junction })
    if at > 0 { city.link(at - 1, at, towns.street("Rua", 10, 0)) }
  }

  city
}

fn any_roomy_size() -> (Int, Int) {
  (80 + sim.one_of([0, 1, Sim.below(120)]), 24 + sim.one_of([0, 1, Sim.below(30)]))
}

// She moves through a list by any of its keys, and now and then her window is resized.
fn wander(edit her: User) {
  if Sim.below(6) == 5 {
    her.session.resize(any_roomy_size())
  } else {
    her.session.send_keys(sim.one_of([down, down, up, page_down, page_down, page_up]))
  }
}

test "from 80x24 up, she can read all of whichever start she has chosen" (_run: u8) {
  city = any_street(sim.one_of([2, 12]))
  rows = city.junctions + city.places.map(place => place.name + city.junctions[place.junction])
  var her = User.new(city: city)
  for _ in 0..20 {
    shown = ui.highlighted_text(her.frame())
    expect letters_in(shown) == letters_in(rows[her.app.starts.selected])
    wander(edit her)
  }
}

test "from 80x24 up, she can read all of whichever place she has chosen" (_run: u8) {
  city = any_street(sim.one_of([2, 20]))

  // With a limit on climbing, the heading takes another row.
  limits = Limits { has_climbing_limit: sim.one_of([false, true]) }
  var her = User.new(Conditions { limits }, city)
  _ = her.types("\r\r")
  for _ in 0..20 {
    shown = ui.highlighted_text(her.frame())
    :guiding(outing) = her.app.stage else panic("she has picked a start")
    expect letters_in(shown) == letters_in(city.places[outing.selected].name)
    wander(edit her)
  }
}

test "from 30x12 up, both lists have a row and she can read all of an opened place" (_run: u8) {
  city = any_street(2)
  var her = User.new(city: city)
  her.session.resize((30 + sim.one_of([0, Sim.below(80)]), 12 + sim.one_of([0, Sim.below(20)])))
  expect letters_in(highlighted(edit her)).first() == letters_in(city.junctions[0]).first()
  _ = her.types("\r\r")

  // The first place is right where she starts.
  for place in city.places {
    letters = letters_in(place.name)
    expect letters_in(highlighted(edit her)).first() == letters.first()
    _ = her.types("\r")
    expect her.unseen_by_scrolling(letters, down, (edit user) => letters_in(user.types(""))) == []
    _ = (her.types(escape), her.types(down))
  }
}

fn chosen_elevator(her: User) -> Size {
  :guiding(outing) = her.app.stage else panic("she has picked a start")
  outing.elevator_row
}

test "from 30x12 up, she can read all of whichever elevator she has chosen" (_run: u8) {
  var city = any_street(2)
  for _ in 0..sim.one_of([2, 1, 4]) { _ = city.add_elevator(any_name(0)) }
  limits = Limits { has_climbing_limit: sim.one_of([false, true]) }
  var her = User.new(Conditions { limits }, city)
  her.session.resize((30 + sim.one_of([0, 40, Sim.below(80)]), 12 + sim.one_of([0, Sim.below(20)])))
  _ = her.types("\r\t")

  scroll_key = sim.one_of([down, page_down, wheel_down])
  for elevator, name in city.elevators {
    expect chosen_elevator(her) == elevator
    (keys, status) = sim.one_of([(" ", "CLOSED"), ("", "open")])
    _ = her.types(keys)
    unseen = her.unseen_by_scrolling(letters_in(name), scroll_key, (edit user) => {
      // The first line is the page's name, which may be cut.
      shown = ui.highlighted_text(user.frame()).lines()[1..].join(" ")
      expect chosen_elevator(user) == elevator and shown.contains(status)
      expect shown.contains("…") == (letters_in(shown) != letters_in(name))
      letters_in(shown)
    })

    expect unseen == []
    _ = her.types(down)
  }
}

test "choosing a name that isn't cut moves no row" {
  var her = User.new()
  before = her.types(each("", "rossio\r\r"))
  expect her.types(down.repeat(each(1..10))) == before
}

test "an opened place's name is repeated just when its title has cut it" {
  (columns, count) = each((44, 1), (45, 0), (80, 0))
  var her = at_the_north_end()
  her.session.resize((columns, 24))
  expect panel_rows(her.types("\r")).count(row => row.contains("Pastelaria")) == count
}

test "tabs don't hide the end of a name, wherever they fall" {
  name = "{"a".repeat(each(1..9))}\t{"b".repeat(each(5..25))}\tZ"
  var city = City.new()
  city.add_place(Place { name, kind: "cafe", junction: city.add_junction("Home") })
  var her = User.new(city: city)
  expect her.types("\r\r").contains("Z")
  her.session.resize((30, 12))
  _ = her.types("\r")
  expect her.types(down).contains("Z")
}

test "a soft hyphen doesn't hide a letter of an elevator's name" {
  city = paved_city(["Rua,Home,A,10,0"], ["Eleva\u{ad}{"a".repeat(each(10..30))}Z,A,Top,9"])
  var her = at_home(city)
  her.session.resize((30, 12))
  expect her.types("\t\t ").contains("Z")
}
