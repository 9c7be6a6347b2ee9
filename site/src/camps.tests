import ./club { max_members }
import ./fixtures { member }
import ./season { plan }

test "a whole club fits at the bus stop, each member in a place of their own" {
  size = each(1, 25, 26, max_members)
  members = List.filled_by(size, id => member(id, "Member {id}", []))
  stranded = Club { name: "Stranded", budget: 0, members }
  spots = arrange(stranded, plan(stranded, 100, spends_rest: false))
  expect spots.all(spot => 0.0 < spot.x < camp_width and spot.y > 0.0)
  expect Set.of(spots.map(spot => "{spot.x} {spot.y}")).size == size
}
