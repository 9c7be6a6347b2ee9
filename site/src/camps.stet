// Where each member stands on the mountain. There's a camp for each number of outings that someone
// can join, so the picture is a histogram. Places are percentages of it, from its bottom left.
import ./club { Club, Member }
import ./season { Season }

// Camp 0 is the bus stop, and the top camp takes everyone with this many outings or more.
pub const top_camp = 6

const camp_width = 100.0 / F64(top_camp + 1)
const crowd_width = 12.0
const crowd_depth = 24.0

pub data Spot { member: Member, outings: Size, camp: Size, x: F64, y: F64, width: F64 }

pub fn arrange(club: Club, season: Season) -> List<Spot> {
  counts = club.members.map(member => season.joinable(member))
  camps = counts.map(outings => min(outings, top_camp))
  columns = columns_for(club.members.size)
  width = crowd_width / F64(columns)

  var spots = List<Spot>()
  for i, member in club.members {
    camp = camps[i]
    place = camps[..i].count(it => it == camp)
    (row, column) = (place / columns, place % columns)
    in_row = min(columns, camps.count(it => it == camp) - row * columns)

    // Each row is centered, and then staggered so that the row behind shows through.
    stagger = if row % 2 == 0 { -0.2 } else { 0.2 }
    x = (F64(camp) + 0.5) * camp_width + (F64(column) - F64(in_row - 1) / 2.0 + stagger) * width
    y = height_of(camp) - F64(row) * crowd_depth / F64(columns)
    spots.push(Spot { member, outings: counts[i], camp, x, y, width })
  }

  spots
}

// The ledges in scenery.stet are drawn at these heights.
fn height_of(camp: Int) -> F64 { 24.0 + 8.0 * F64(camp) }

// Enough for the whole club to stand in a square at one camp.
fn columns_for(members: Size) -> Int {
  var columns = 5
  while columns * columns < members { columns += 1 }
  columns
}
