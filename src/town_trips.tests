// Plans trips in the towns of towns.tests, and puts them in the model's terms.
import ./model { Move, Plan }
import ./planner { Planner }
import ./survey { Survey }
import ./towns { Link, Traveler, town }
import ./trips { Trip }
import ./warnings { Danger, Warning }

pub fn planner_of(links: [Link], her: Traveler = Traveler {}) -> Planner {
  Planner.new(Survey.new(Frozen.of(town(links)), her.conditions(), her.start))
}

// A link's two legs are numbered together, with the forward one first. This fails if she can't use
// one.
pub fn moves_of(route: [Size], links: [Link], plan: Plan) -> List<Move> {
  route.map(leg => {
    from = if leg % 2 == 0 { links[leg / 2].from } else { links[leg / 2].to }
    plan.usable.first_where(move => move.number == leg / 2 and move.from == from)
      else panic("she can't use leg {leg}")
  })
}

pub fn check_warnings(trip: Trip, links: [Link], plan: Plan) {
  (there, back) = (moves_of(trip.there, links, plan), moves_of(trip.back, links, plan))
  for lost in 0..towns.elevator_count {
    allowed = plan.warnings(there, back, lost).map(((at, total)) => {
      danger = total.map(millimeters => Danger.over_limit(millimeters * 10)) else :no_way_back
      Warning { elevator: lost, junction: at, danger }
    })

    given = trip.warnings.filter(warning => warning.elevator == lost)
    expect given.size == min(allowed.size, 1) and given.all(warning => allowed.has(warning))
  }
}
