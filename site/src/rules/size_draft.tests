import ./samples { House }

test "any house's measurements read back from the form as they were" (house: House) {
  expect SizeDraft.of(house.size()).finish(house.plan) == house.size()
}
