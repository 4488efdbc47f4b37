// The program's whole state. No place is listed until she has said where she starts.
import ./city { City }
import ./guide { Guide }
import ./limits { Conditions }
import ./outing { Outing }
import ./starts { Starts }

pub type Stage = choosing(Conditions) | guiding(Outing)

spec fn conditions_at(stage: Stage) -> Conditions {
  match stage {
    :choosing(conditions) => conditions
    :guiding(outing) => outing.guide.conditions()
  }
}

pub table Page | title: Str {
  places       | "Places"
  limits       | "Limits"
  elevators    | "Elevators"
  start        | "Start"
}

pub type App {
  pub readonly city: Frozen<City>,
  pub readonly unrecorded: Size,
  pub starts: Starts,
  pub stage: Stage,
  pub readonly page: Page = :start,
  // The selected row of the page of limits.
  pub limit_row: Size = 0,
}

pub fn App.new(take city: City, conditions: Conditions) -> App {
  App {
    unrecorded: city.unrecorded_count(),
    starts: Starts.new(city),
    city: Frozen.of(city),
    stage: :choosing(conditions),
  }
}

// Starts from the selected row of `starts`, if there is one. The first time, she's shown the limits
// before any place, since they aren't hers until she has looked at them.
pub fn App.pick_start(edit self) {
  claim conditions_at(@stage) == conditions_at(old @stage)
  claim if (old @starts).get((old @starts).selected) is some(chosen) {
    @stage is :guiding(outing) and outing.guide.start() == chosen.junction
  } else {
    identical(self, old self)
  }

  junction = (@starts.get(@starts.selected) else return).junction
  @starts.narrow("")
  if edit @stage is :guiding(outing) {
    outing.set_start(junction)
    @page = :places
  } else if @stage is :choosing(conditions) {
    @stage = :guiding(Outing.new(Guide.new(@city, conditions, junction)))
    @page = :limits
  }
}

pub fn App.turn_to(edit self, page: Page) {
  claim identical(@stage, old @stage)

  if @stage is :guiding(_) { @page = page }
}

// Goes on by this many pages, and around at the ends.
pub fn App.turn_by(edit self, pages: Int) {
  @turn_to(Page.all[(Int(@page) + pages).floor_mod(Page.all.size)])
}
