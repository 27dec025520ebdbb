// A player's guesses at the other valleys' rainfall. They're kept in the browser, and never sent.
import json { Json }
import storage
import ../../../share/bidi { isolate }
import ../../../share/game { Rainfall, least_rain, most_rain }
import ../../../src/board { Board, Plot }
import ./forecast { Forecast }

data Hunch { village_id: Text, season: Int, seat: Int, feet: Rainfall }
Hunch is Json

live hunches = storage.slot("hunches", List<Hunch>())

fn hunch(village_id: Str, season: Int, seat: Int) -> Rainfall? {
  @hunches.value.first_where(
    it => it.village_id == village_id and it.season == season and it.seat == seat
  )?.feet
}

// This also drops what was guessed for that seat in an earlier season.
fn set_hunch(village_id: Text, season: Int, seat: Int, guess: Rainfall?) {
  @hunches.change(all => {
    all.retain(it => it.village_id != village_id or it.seat != seat)
    if guess is some(feet) { all.push(Hunch { village_id, season, seat, feet }) }
  })
}

pub fn has_any(village_id: Str, board: Board) -> Bool {
  board.plots.any(plot => hunch(village_id, board.number, plot.seat) is not none)
}

pub fn forecast_for(village_id: Str, board: Board) -> Forecast {
  Forecast(board.plots.map(plot => {
    if plot.is_mine { board.my_rainfall } else { hunch(village_id, board.number, plot.seat) }
  }))
}

pub view HunchPicker(village_id: Text, season: Int, plot: Plot) {
  live guess: Int = hunch(village_id, season, plot.seat) else 0

  <select
    aria-label="Your hunch for {isolate(plot.name)}'s valley"
    value={@guess}
    on.change={set_hunch(village_id, season, plot.seat, Rainfall.of(value))}
  >
    <option value="0">"?"</option>
    for feet in least_rain..=most_rain { <option value="{feet}">"{feet} ft?"</option> }
  </select>
}
