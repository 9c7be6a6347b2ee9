// Small clubs for the tests.
import time
import ./club { Cents, Club, Member, Name, Outing, Terrain }

pub fn may(day: Int) -> time.Date { time.Date.of(2027, 5, day) else panic("May has no such day") }

pub fn outing(id: Size, name: Name, day: Int, cost: Cents, terrain: Terrain = :hills) -> Outing {
  Outing { id, name, date: may(day), cost, terrain }
}

pub fn member(id: Size, name: Name, ticks: [Size]) -> Member {
  Member { id, name, ticks: Set.of(ticks) }
}

// Three climbers outvote two strollers. It's small enough to count by hand.
pub fn five_walkers() -> Club {
  Club {
    name: "Five Walkers",
    budget: 500_00,
    outings: [
      outing(0, "Peak", 1, 240_00, terrain: :summit),
      outing(1, "Ridge", 8, 210_00, terrain: :summit),
      outing(2, "Lake", 15, 120_00, terrain: :gentle),
      outing(3, "Woods", 8, 80_00),
    ],
    members: [
      member(0, "Ann", [0, 1]),
      member(1, "Bo", [0, 1]),
      member(2, "Cy", [0, 1, 2]),
      member(3, "Di", [2]),
      member(4, "Ed", [3]),
    ],
  }
}
