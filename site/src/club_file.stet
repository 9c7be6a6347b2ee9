// A club as a file, which may have been edited by hand.
import json
import ./club { Club, Member, Name }
import ./season { Percent }

// Earlier releases' files don't have the slider's setting, and were counted with the switch off.
pub data Contents { club: Club, percent: Percent?, spends_rest: Bool }
pub type Problem = not_a_club | listed_twice(Name) | bad_setting | bad_switch

// These keys stand beside the club's own. They aren't in Club, so Undo leaves them alone.
const setting_key = "percent"
const switch_key = "spends_rest"

pub fn Problem.message(self) -> Text {
  match self {
    :not_a_club => "That isn't a club that was saved from this page."
    :listed_twice(name) =>
      "That file has two members named {name}. Remove one, or add an initial to tell them apart."
    :bad_setting => "That file's slider setting isn't a whole number from 0 to 100."
    :bad_switch => "That file's setting for Spend what's left isn't true or false."
  }
}

pub fn write_club(club: Club, percent: Percent, spends_rest: Bool) -> Text {
  settings = json.object().put(setting_key, percent).put(switch_key, spends_rest).finish()
  json.merged(json.encode(club), settings) catch _ {
    panic("a club and its settings are both objects")
  }
}

pub fn read_club(text: Str) -> Contents {
  var tree = json.parse(text).tree() catch _ { fail Problem.not_a_club }
  if listed_members(tree) is some(listed) and club.find_namesake(listed) is some(at) {
    fail Problem.listed_twice(listed[at].name)
  }

  setting = tree.remove(setting_key)
  switch = tree.remove(switch_key)
  saved = json.decode_strict<Club>(tree.json()) catch _ { fail Problem.not_a_club }
  percent = setting.map(it => json.try_decode<Percent>(it.json()) else fail Problem.bad_setting)
  is_on = switch.map(it => json.try_decode<Bool>(it.json()) else fail Problem.bad_switch)
  Contents { club: saved, percent, spends_rest: is_on else false }
}

// The members just as a file lists them. Reading an older file as a Club would number its
// namesakes, and give each a share.
fn listed_members(tree: json.Tree) -> List<Member>? {
  json.try_decode<List<Member>>((try tree.get("members")).json())
}
