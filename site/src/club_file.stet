// Reading a club from a file, which may have been edited by hand.
import json
import ./club { Club, Member, Name }

pub type Problem = not_a_club | listed_twice(Name)

pub fn Problem.message(self) -> Text {
  match self {
    :not_a_club => "That isn't a club that was saved from this page."
    :listed_twice(name) =>
      "That file has two members named {name}. Remove one, or add an initial to tell them apart."
  }
}

pub fn read_club(text: Str) -> Club {
  if listed_members(text) is some(listed) and club.find_namesake(listed) is some(at) {
    fail Problem.listed_twice(listed[at].name)
  }

  json.decode_strict<Club>(text) catch _ { fail Problem.not_a_club }
}

// The members just as a file lists them. Reading an older file as a Club would number its
// namesakes, and give each a share.
fn listed_members(text: Str) -> List<Member>? {
  tree = try json.Tree.read_json(text)
  json.try_decode<List<Member>>((try tree.get("members")).json())
}
