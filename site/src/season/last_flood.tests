import ../../../src/board { Fate }

// Ann, Bo and Cy scored these points, and the winners are those with `best`.
fn summary_for(viewer: Str, points: [Int], best: Int) -> Text {
  plots = List.filled_by(3, seat => {
    name = ["Ann", "Bo", "Cy"][seat]
    Plot { seat, name, is_mine: name == viewer, is_computer: false, stilts: 9, rooms: 8 }
  })

  fates = points.map(scored => Fate { rainfall: 3, points: scored, is_winner: scored == best })
  summary(plots, Aftermath { height: 9, fates })
}

test "the summary names every winner, or nobody, and then the viewer's own result" {
  expect summary_for("Ann", [2, 4, 0], 4) == "was 9 feet, and Bo won. You scored 2."
  expect summary_for("Cy", [4, 4, 0], 4) == "was 9 feet, and Ann and Bo won. Your house flooded."
  expect summary_for("Dee", [1, 1, 1], 1) == "was 9 feet, and Ann, Bo and Cy won."
  expect summary_for("Bo", [0, 0, 0], 1) == "was 9 feet, and nobody won. Your house flooded."
}
