// A club as a file, which may have been edited by hand.
import json
import ./club { Club, Member, Name }
import ./season { Percent }

// Earlier releases' files don't have the slider's setting.
pub data Contents { club: Club, percent: Percent? }
pub type Problem = not_a_club | listed_twice(Name) | bad_setting

// The setting is one more key beside the club's own. It isn't in Club, so Undo leaves it alone.
const setting_key = "percent"

pub fn Problem.message(self) -> Text {
  match self {
    :not_a_club => "That isn't a club that was saved from this page."
    :listed_twice(name) =>
      "That file has two members named {name}. Remove one, or add an initial to tell them apart."
    :bad_setting => "That file's slider setting isn't a whole number from 0 to 100."
  }
}

pub fn write_club(club: Club, percent: Percent) -> Text {
  json.merged(json.encode(club), json.object().put(setting_key, percent).finish()) catch _ {
    panic("a club and a setting are both objects")
  }
}

pub fn read_club(text: Str) -> Contents {
  var tree = json.parse(text).tree() catch _ { fail Problem.not_a_club }
  if listed_members(tree) is some(listed) and club.find_namesake(listed) is some(at) {
    fail Problem.listed_twice(listed[at].name)
  }

  setting = tree.remove(setting_key)
  saved = json.decode_strict<Club>(tree.json()) catch _ { fail Problem.not_a_club }
  percent = setting.map(it => json.try_decode<Percent>(it.json()) else fail Problem.bad_setting)
  Contents { club: saved, percent }
}

// The members just as a file lists them. Reading an older file as a Club would number its
// namesakes, and give each a share.
fn listed_members(tree: json.Tree) -> List<Member>? {
  json.try_decode<List<Member>>((try tree.get("members")).json())
}
