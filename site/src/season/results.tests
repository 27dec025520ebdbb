test "the verdict names every winner" {
  plots = ["Ann", "Bo", "Cy"].map(name => {
    Plot { seat: 0, name, is_mine: name == "Ann", is_computer: false, stilts: 9, rooms: 2 }
  })

  expect verdict([]) == "Every house is flooded"
  expect verdict(plots[..1]) == "You win!" and verdict(plots[2..]) == "Cy wins"
  expect verdict(plots) == "Ann, Bo and Cy share the win"
}
