// The program's whole state. No place is listed until she has said where she starts.
import ./city { City }
import ./guide { Guide }
import ./limits { Conditions }
import ./outing { Outing }
import ./starts { Starts }

pub type Stage = choosing(Conditions) | guiding(Outing)

pub type App { pub readonly city: Frozen<City>, pub starts: Starts, pub stage: Stage }

pub fn App.new(take streets: City, conditions: Conditions) -> App {
  App { starts: Starts.new(streets), city: Frozen.of(streets), stage: :choosing(conditions) }
}

// Starts from the selected row of `starts`, if there is one.
pub fn App.pick_start(edit self) {
  junction = (@starts.get(@starts.selected) else return).junction
  if @stage is :choosing(conditions) {
    @stage = :guiding(Outing.new(Guide.new(@city, conditions, junction)))
  }

  @starts.narrow("")
}
