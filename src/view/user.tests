// Someone at the keyboard, for tests. A Session runs the view with no terminal.
import extra/term_ui as ui
import extra/tui { Frame }
import ../app { App, Page }
import ../city { City }
import ../limits { Conditions }
import ../towns { hers, lisbon }
import ./screen

pub const up = "\x1b[A"
pub const down = "\x1b[B"
pub const right = "\x1b[C"
pub const left = "\x1b[D"
pub const page_up = "\x1b[5~"
pub const page_down = "\x1b[6~"
pub const shift_tab = "\x1b[Z"
pub const escape = "\x1b"

// The pointer is at the fifth row and column, which is over the list of elevators.
pub const wheel_up = "\x1b[<64;5;5M"
pub const wheel_down = "\x1b[<65;5;5M"

pub type User { pub app: App, pub session: ui.Session }

pub fn User.new(conditions: Conditions = hers(), take city: City = lisbon()) -> User {
  var user = User { app: App.new(city, conditions), session: ui.Session.new((80, 24)) }
  _ = user.frame()
  user
}

// She's looking at the list of places.
pub fn at_rossio(conditions: Conditions = hers()) -> User {
  var user = User.new(conditions)
  _ = user.types("rossio\r\r")
  user
}

// She starts at Home, and is looking at the list of places.
pub fn at_home(take city: City, conditions: Conditions = Conditions {}) -> User {
  var user = User.new(conditions, city)
  _ = user.types("Home\r\r")
  user
}

pub fn User.frame(edit self) -> Frame {
  @session.render((edit provider) => with ui.View = edit provider { screen.show(edit @app) })
}

// Returns the text on the screen afterwards.
pub fn User.types(edit self, keys: Str) -> Text {
  @session.send_keys(keys)
  @frame().text()
}

// Presses Tab until she's on that page, and returns its text.
pub fn User.turn_to(edit self, page: Page) -> Text {
  for _ in Page.all {
    if @app.page == page { return @frame().text() }
    _ = @types("\t")
  }

  panic("Tab doesn't lead to {page.title}")
}

// Moves to the row of a short list that has this text. She reads the rows, and doesn't count them.
pub fn User.choose_row(edit self, text: Str) {
  @session.send_keys(page_up)
  for _ in 0..@frame().rows {
    if ui.highlighted_text(@frame()).contains(text) { return }
    @session.send_keys(down)
  }

  panic("no row has {text} in:\n{@frame().text()}")
}

// Presses the key until all that's wanted has been in sight, and returns whatever never was.
pub fn User.unseen_by_scrolling<T: Equal + Copy>(
  edit self,
  wanted: [T],
  key: Str,
  in_sight: fn(edit User) -> List<T>,
) -> List<T> {
  var unseen = copy wanted
  for _ in 0..60 {
    seen = in_sight(edit self)
    unseen.retain(item => not seen.has(item))
    if unseen.is_empty() { break }
    @session.send_keys(key)
  }

  unseen
}

// The words of the first line that has this text, without borders and with one space between them.
pub fn line_with(shown: Str, text: Str) -> Text {
  lines = shown.lines()
  line = lines.first_where(line => line.contains(text)) else panic("no {text} in:\n{shown}")
  tidy(line)
}

// The words of each row in a panel, counting panels from the left. Rules and blanks are left out.
pub fn panel_rows(shown: Str, panel: Size = 0) -> List<Text> {
  shown.lines()
    .filter(line => line.starts_with("│"))
    .map(line => tidy(line.split_text("││").get(panel) else panic("no such panel in:\n{shown}")))
    .filter(row => not row.is_empty() and not row.starts_with("─"))
}

fn tidy(line: Str) -> Text {
  line.replace("│", " ").replace("┃", " ").words().list().join(" ")
}
