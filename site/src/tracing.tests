import ./notes { Cross, Notes }
import ./samples { arrows, loungers }

fn outlook_of(drawn: Str, crosses: [Cross] = []) -> Outlook {
  Outlook(Notes { arrows: arrows(drawn), crosses }, 5, 5)
}

test "a chain is traced the long way round, and not by a shortcut" {
  outlook = outlook_of("AD ABCD")
  expect chain_into(outlook, 3) == loungers("ABCD") and chain_out_of(outlook, 0) == loungers("ABCD")
}

test "a chain stops at a lounger whose wave was set by a cross" {
  outlook = outlook_of("ABC", crosses: [Cross { lounger: 1, wave: 2 }])
  expect chain_into(outlook, 2) == loungers("BC")
}

test "of the loungers that a step affects, the one at the end of the longest chain is named" {
  expect furthest_effect(outlook_of("CDE"), outlook_of("CDE BC"))
    == Effect { lounger: 1, waves: [1, 2], chain: loungers("BCDE") }
  expect furthest_effect(
    outlook_of("ABC"),
    outlook_of("ABC", crosses: [Cross { lounger: 0, wave: 1 }]),
  ) == Effect { lounger: 2, waves: [4, 5], chain: loungers("ABC") }
}

test "a step that no chain carries further has no effect to name" {
  expect furthest_effect(
    outlook_of("AB"),
    outlook_of("AB", crosses: [Cross { lounger: 2, wave: 1 }]),
  ) is none
}
