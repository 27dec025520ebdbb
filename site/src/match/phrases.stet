// How the page speaks of a match.
import ../../../src/scoreboard { Contender }
import ../season/words

const ordinals: List<Text> = ["1st", "2nd", "3rd", "4th", "5th", "6th", "7th"]

// `place` counts a match's seasons from 0.
pub fn ordinal(place: Int) -> Text { ordinals[place] }

pub fn names(contenders: [Contender]) -> Text { words.listed(contenders.map(it => it.name)) }
