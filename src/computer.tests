test "the computer throws the most dice that spill one time in five or less, or else one" {
  limits = [4, 8, 9, 12, 13, 16, 17, 18]
  expect limits.map(limit => Int(dice_for(Handling { limit, speed: 0 })))
    == [1, 1, 2, 2, 3, 3, 4, 4]
}
