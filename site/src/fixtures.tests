// Small clubs for the tests.
import time
import ./club { Cents, Club, Member, Name, Outing, Terrain }

pub fn may(day: Int) -> time.Date { time.Date.of(2027, 5, day) else panic("May has no such day") }

pub fn outing(id: Size, name: Name, day: Int, cost: Cents, terrain: Terrain = :hills) -> Outing {
  Outing { id, name, date: may(day), cost, terrain }
}

pub fn member(id: Size, name: Name, ticks: [Size]) -> Member {
  Member { id, name, ticks: Set.of(ticks) }
}

pub fn with_booked(club: Club, names: [Str]) -> Club {
  Club {
    ..club,
    outings: club.outings.map(it => Outing { ..it, is_booked: names.any(name => name == it.name) }),
  }
}

// Three climbers outvote two strollers. It's small enough to count by hand.
pub fn outvoted_strollers() -> Club {
  Club {
    name: "Five Walkers",
    budget: 500_00,
    outings: [
      outing(0, "Peak", 1, 240_00, terrain: :summit),
      outing(1, "Ridge", 8, 210_00, terrain: :summit),
      outing(2, "Lake", 15, 120_00, terrain: :gentle),
      outing(3, "Woods", 8, 80_00),
    ],
    members: [
      member(0, "Ann", [0, 1]),
      member(1, "Bo", [0, 1]),
      member(2, "Cy", [0, 1, 2]),
      member(3, "Di", [2]),
      member(4, "Ed", [3]),
    ],
  }
}

// Thirty members, and four weekends that each offer a $500 summit and a stroll.
pub fn rival_weekends(climbers: Int, stroll_cost: Cents) -> Club {
  Club {
    name: "Rivals",
    budget: 4500_00,
    outings: List.filled_by(4, week => outing(week, "Summit", 1 + 7 * week, 500_00))
      + List.filled_by(4, week => outing(4 + week, "Stroll", 1 + 7 * week, stroll_cost)),
    members: List.filled_by(30, id => {
      member(id, "Member {id}", if id < climbers { [0, 1, 2, 3] } else { [4, 5, 6, 7] })
    }),
  }
}

// The ridge is cheaper than the woods, but once the peak is bought it has no newcomers.
pub fn peak_ridge_and_woods() -> Club {
  Club {
    name: "Two Parties",
    budget: 500_00,
    outings: [
      outing(0, "Peak", 1, 60_00), outing(1, "Ridge", 8, 90_00), outing(2, "Woods", 8, 200_00),
    ],
    members: [
      member(0, "Ann", [0, 1]),
      member(1, "Bo", [0, 1]),
      member(2, "Cy", [0, 1]),
      member(3, "Di", [2]),
      member(4, "Ed", [2]),
    ],
  }
}

// The shares buy the peak, and leave Cy's share short of the lake.
pub fn peak_and_lake(lake_cost: Cents = 150_00) -> Club {
  Club {
    name: "Three Friends",
    budget: 300_00,
    outings: [outing(0, "Peak", 1, 120_00), outing(1, "Lake", 8, lake_cost)],
    members: [member(0, "Ann", [0]), member(1, "Bo", [0]), member(2, "Cy", [1])],
  }
}

// The shares buy the peak. The ridge then needs a small top-up, and the woods a larger one.
pub fn rival_top_ups(woods_day: Int) -> Club {
  Club {
    name: "Six Walkers",
    budget: 600_00,
    outings: [
      outing(0, "Peak", 1, 150_00),
      outing(1, "Ridge", 8, 160_00),
      outing(2, "Woods", woods_day, 260_00),
    ],
    members: [
      member(0, "Ann", [0, 1]),
      member(1, "Bo", [0, 1]),
      member(2, "Cy", [0, 1]),
      member(3, "Di", [2]),
      member(4, "Ed", [2]),
      member(5, "Flo", []),
    ],
  }
}

// With nothing booked, the shares buy the peak and the ridge, and Di is left out.
pub fn booked_lake() -> Club {
  Club {
    name: "Lake Party",
    budget: 600_00,
    outings: [
      outing(0, "Peak", 1, 200_00),
      Outing { ..outing(1, "Lake", 8, 240_00), is_booked: true },
      outing(2, "Ridge", 15, 150_00),
    ],
    members: [
      member(0, "Ann", [0, 2]),
      member(1, "Bo", [0, 2]),
      member(2, "Cy", [0]),
      member(3, "Di", [1]),
    ],
  }
}

// Nobody ticked the picnic.
pub fn booked_picnic() -> Club {
  Club {
    name: "Picnickers",
    budget: 500_00,
    outings: [
      outing(0, "Peak", 8, 120_00),
      Outing { ..outing(1, "Picnic", 1, 100_00), is_booked: true },
    ],
    members: [member(0, "Ann", [0]), member(1, "Bo", [0]), member(2, "Cy", [])],
  }
}

// At 50% the shares buy nothing, the vote takes the ridge, and a top-up buys the lake.
pub fn vote_then_top_up() -> Club {
  Club {
    name: "Four Walkers",
    budget: 600_00,
    outings: [
      outing(0, "Peak", 1, 280_00), outing(1, "Ridge", 8, 240_00), outing(2, "Lake", 15, 310_00),
    ],
    members: [
      member(0, "Ann", [0, 1]),
      member(1, "Bo", [0, 1]),
      member(2, "Cy", [0, 1]),
      member(3, "Di", [2]),
    ],
  }
}
