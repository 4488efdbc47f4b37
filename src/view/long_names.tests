// Two long names may differ only at the end, so she has to be able to read all of one.
import extra/term_ui as ui
import ../city { City }
import ../city_files
import ../limits { Conditions }
import ../towns
import ./user { User, down, panel_rows }

const north = "Avenida Infante Dom Henrique / Rua do Terreiro do Trigo (north)"
const south = "Avenida Infante Dom Henrique / Rua do Terreiro do Trigo (south)"
const rio = "Pastelaria e Confeitaria Nacional do Rio"
const cais = "Pastelaria e Confeitaria Nacional do Cais"

fn riverside() -> City {
  city_files.parse(
    "{towns.lisbon_segments.lines()[0]}\nAvenida,{north},{south},10,0,paving,0,0\n",
    none,
    "name,kind,junction\n{rio},cafe,{north}\n{cais},cafe,{south}\n",
  )
}

fn at_the_north_end() -> User {
  var her = User.new(Conditions {}, riverside())
  _ = her.types("\r\r")
  her
}

// The highlighted words, on however many lines.
fn highlighted(edit her: User) -> Text { ui.highlighted_text(her.frame()).words().list().join(" ") }

test "she can read all of a long start, and of its junction" {
  (keys, name, junction) = each(("", rio, north), (down, cais, south))
  var her = User.new(Conditions {}, riverside())
  _ = her.types("pastelaria{keys}")
  expect highlighted(edit her) == "{name} cafe at {junction}"
}

test "she can read all of a long name in her list" {
  (keys, name, figures) = each(("", rio, " cafe 0 m 0 m"), (down, cais, " cafe 10 m 10 m"))
  var her = at_the_north_end()
  _ = her.types(keys)
  expect highlighted(edit her).replace(figures, "") == "Places {name}"
}

test "on a small screen the list has a row, and an opened place has its whole name" {
  (keys, name) = each(("", rio), (down, cais))
  var her = at_the_north_end()
  her.session.resize((30, 12))
  _ = her.types(keys)
  expect highlighted(edit her).contains("Pastelaria e Con…")
  expect panel_rows(her.types("\r")).join(" ").contains(name)
}
