import ./samples { arrows, loungers }

test "a chain may use every wave, but no more" {
  expect too_long_chain(arrows("ABCD"), 5, 4) is none
  expect too_long_chain(arrows("ABCD"), 5, 3) == loungers("ABCD")
  expect too_long_chain([], 0, 1) is none
}

test "a chain is found whatever order its arrows were drawn in, and despite shortcuts" {
  expect too_long_chain(arrows("BE DE CB DB DC"), 5, 3) == loungers("DCBE")
}

test "many short chains are fine" { expect too_long_chain(arrows("AB CB CD ED"), 5, 2) is none }

test "a loop is too long for any number of waves" {
  chain = too_long_chain(arrows("DA ABCA"), 5, 6) else panic("no chain")
  expect loop_in(chain) == loungers("ABCA")
  expect loop_in(loungers("ABCD")) is none
}
