// What she's looking at once she has picked a start. This knows nothing about the screen.
import ./guide { Guide }

pub type Outing {
  pub readonly guide: Guide,
  // A row of the guide's list.
  pub selected: Size = 0,
}

pub fn Outing.new(take first: Guide) -> Outing { Outing { guide: first } }

pub fn Outing.narrow(edit self, query: Str) {
  @guide.narrow(query)
  @selected = 0
}
