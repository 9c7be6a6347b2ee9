// The made-up club that the page opens with. Seventeen of its thirty members want summits.
import time
import ./club { Club, Member, Name, Outing, Terrain }

// Each has a month and a day in 2027, and a cost in dollars.
const proposals: List<(Name, Int, Int, Int, Terrain)> = [
  ("Raven Crag", 5, 8, 480, :summit),
  ("The Sawteeth", 5, 22, 560, :summit),
  ("Mount Aldous", 6, 5, 620, :summit),
  ("Windgather Ridge", 6, 26, 520, :summit),
  ("Three Sisters", 7, 10, 640, :summit),
  ("Black Tor", 7, 31, 500, :summit),
  ("Eagle's Stair", 8, 21, 580, :summit),
  ("Old Whitecap", 9, 11, 540, :summit),
  ("Drovers' Road", 5, 15, 340, :hills),
  ("Seven Falls", 6, 26, 380, :hills),
  ("Heather Moor", 8, 14, 360, :hills),
  ("Beacon Hill", 9, 25, 320, :hills),
  ("Bluebell Wood", 5, 8, 240, :gentle),
  ("Heron Marsh", 6, 12, 270, :gentle),
  ("Mirror Lake", 7, 17, 300, :gentle),
  ("Abbey Towpath", 7, 31, 260, :gentle),
  ("Seal Cove", 8, 28, 330, :gentle),
  ("Cider Orchards", 9, 18, 250, :gentle),
]

// A ballot has a mark for each proposal, in the same order: summits, hills and gentle walks.
const ballots: List<(Name, Text)> = [
  ("Ada Brandt", "xxxxx.xx .... ......"),
  ("Bea Okafor", "........ .... x.xx.x"),
  ("Cal Murray", "xx.xxxx. .x.. ......"),
  ("Dev Patel", ".xxxxxxx .... ......"),
  ("Elsa Lind", "........ xxx. ......"),
  ("Finn Doyle", "xxx.xx.x .... ......"),
  ("Gus Weber", "........ .... .x..x."),
  ("Hana Sato", "x.xxxxxx .... ......"),
  ("Ines Duarte", "xxxx..xx ..x. ......"),
  ("Joan Pryce", "........ .... x.x..x"),
  ("Kofi Mensah", ".xxxxxx. .... ......"),
  ("Lena Vogel", "xxx.x.xx .... ......"),
  ("Mo Haddad", "........ .xxx ..x..."),
  ("Nora Quinn", "x.xxxx.x .... ......"),
  ("Otto Berg", "........ .... .x.xx."),
  ("Pia Romano", "xxxxx.x. .... ......"),
  ("Quin Avery", ".xx.xxxx x... ......"),
  ("Rosa Ibarra", "........ ...x x.xx.x"),
  ("Sam Tanaka", "xxxx.xxx .... ......"),
  ("Tess Walsh", "........ xx.x ......"),
  ("Uma Rao", "xx.xxx.x .... ......"),
  ("Vic Novak", ".xxxx.xx .... ......"),
  ("Wyn Evans", "........ .... xxx..x"),
  ("Xavi Costa", "x.x.xxx. .x.. ......"),
  ("Yara Saleh", "x....... xxxx ......"),
  ("Zed Fischer", "xxxxxxxx .... ......"),
  ("Abe Levin", "........ .... .x..x."),
  ("Cleo Martin", "........ x.xx .....x"),
  ("Dot Harris", "........ .... ..xx.x"),
  ("Eli Stone", ".xxxxx.. .... ......"),
]

pub fn ramblers() -> Club {
  Club {
    name: "Alder Valley Ramblers",
    budget: 4500_00,
    outings: List.filled_by(proposals.size, id => outing(id)),
    members: List.filled_by(ballots.size, id => member(id)),
  }
}

fn outing(id: Size) -> Outing {
  (name, month, day, dollars, terrain) = proposals[id]
  date = time.Date.of(2027, month, day) else panic("a proposal has an impossible date")
  Outing { id, name, date, cost: dollars * 100, terrain }
}

fn member(id: Size) -> Member {
  (name, marks) = ballots[id]
  var ticks = Set<Size>()
  for outing_id, mark in marks.replace(" ", "").bytes {
    if mark == 'x' { ticks.add(outing_id) }
  }

  Member { id, name, ticks }
}
