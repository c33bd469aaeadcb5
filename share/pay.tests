test "with four hours guaranteed, an hour and a half pays by how the shift ended" {
  expect for_shift(each(:released, :chose_to_leave), 90, 240) == Pay { worked: 90, given_up: 150 }
  expect for_shift(each(:sent_home, :regular), 90, 240) == Pay { worked: 90, top_up: 150 }
}

test "once the guarantee has been worked, how a shift ended makes no difference to its pay" (
  ending: Ending,
) {
  worked = each(240, 241, 960)
  expect for_shift(ending, worked, 240) == Pay { worked }
}

test "someone who's sent home as they arrive gets the whole guarantee" {
  expect for_shift(:sent_home, 0, 240).paid() == 240
}
