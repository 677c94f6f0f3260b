test "a tab that hasn't heard of a lost ring can't save over it" {
  var saved = nothing_saved
  saved.keep_house("own_house", "k1Al-k1Bl", "1A")
  saved.keep_house("own_house", "k1Al", each(none, some("1B")))
  expect saved.plans.get("own_house") == "k1Al-k1Bl" and saved.lost_rings.get("own_house") == "1A"
}
