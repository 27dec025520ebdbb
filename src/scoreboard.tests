import ./rules/village_rules { village_of }

test "computers don't have a play-off by themselves" {
  (heron, otter) = ("computer:heron", "computer:otter")
  village = village_of(["ann", heron, otter])
  expect why_no_play_off(store.Table(), village, ["ann", heron]) is none
  expect why_no_play_off(store.Table(), village, [heron, otter])
    == "A play-off needs a person to play, and every leader is a computer."
  expect why_no_play_off(store.Table(), village, ["ann", "computer:macaque"])
    == "A play-off needs every leader, and Macaque no longer lives here."
}
