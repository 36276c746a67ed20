// What it means for a town to be able to reach another, by some run of payments. These terms and
// lemmas are for claims, and none of them runs.
import ./town { Town, is_payment }

pub spec fn is_step(before: Town, after: Town) -> Bool {
  any debt in 0..before.debts.size { is_payment(before, after, debt) }
}

// It's spec data so that there's no limit on its length.
pub spec data Route { stages: List<Town> }

// Says that the town could go through these stages, a payment at a time, from `start` to `end`.
pub spec fn is_route(route: Route, start: Town, end: Town) -> Bool {
  stages = route.stages
  stages.size > 0
    and stages[0] == start
    and stages[stages.size - 1] == end
    and every at in 1..stages.size { is_step(stages[at - 1], stages[at]) }
}

pub spec fn can_reach(start: Town, end: Town) -> Bool {
  any route: Route { is_route(route, start, end) }
}

pub spec fn can_end_as(start: Town, dusk: Town) -> Bool {
  can_reach(start, dusk) and dusk.is_dead_end()
}

pub proof fn route_reaches(route: Route, start: Town, end: Town) {
  require is_route(route, start, end)
  claim can_reach(start, end)
}

pub proof fn step_reaches(start: Town, now: Town, next: Town) {
  require can_reach(start, now) and is_step(now, next)
  claim can_reach(start, next)

  prove every route: Route {
    if is_route(route, start, now) { can_reach(start, next) }
  } by {
    route_reaches(Route { stages: route.stages + [next] }, start, next)
  }
}
