// Keeps a match from giving away a flood that's still rising on this page.
import ../../../src/board { Board }
import ../../../src/scoreboard { Contender, Scoreboard }

// `is_settled` says whether the board's water has finished rising.
pub fn as_far_as_seen(scores: Scoreboard, board: Board, is_settled: Bool) -> Scoreboard {
  if is_settled and board.turn is none { return scores }

  seen_count = scores.seasons.count(number => number < board.number)
  is_play_off = scores.play_off == board.number
  Scoreboard {
    ..scores,
    contenders: scores.contenders.map(it => Contender {
      ..it,
      points: it.points[..seen_count],
      total: it.points[..seen_count].sum(points => points else 0),
      is_leader: is_play_off and it.is_leader,
      is_champion: false,
    }),
    stage: if is_play_off { :playing_off } else { :under_way },
    why_no_play_off: none,
  }
}
