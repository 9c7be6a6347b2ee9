// How the page writes sums of money and its findings.
import ./club { Currency }

// The cents are left off a whole sum.
pub fn money(cents: Int, currency: Currency) -> Text {
  require cents >= 0

  whole = "{currency.sign}{(cents / 100).with_commas()}"
  if cents % 100 == 0 { whole } else { "{whole}.{(cents % 100).zero_pad(2)}" }
}

pub fn headline(left_out: Size, members: Size) -> Text {
  if members == 0 { return "Nobody has joined yet" }
  if left_out == 0 { return "Everyone has an outing to join" }
  verb = if left_out == 1 { "has" } else { "have" }
  "{left_out} of {members.with_noun("member", "members")} {verb} nothing to join"
}
