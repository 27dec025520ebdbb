// A player's own rainfall, and how likely that makes each height of flood.
import ../../../src/board { Board }
import ./forecast { Forecast }
import ./hunches

pub view ForecastCard(village_id: Text, board: Board) {
  live forecast = hunches.forecast_for(village_id, board)
  live has_hunches = hunches.has_any(village_id, board)

  <section class="card forecast">
    if board.my_rainfall is some(feet) {
      <h2>"{feet} ft fell in your valley"</h2>
    } else {
      <h2>"The forecast"</h2>
    }
    <p class="range">
      if @has_hunches { "If your hunches are right, the" } else { "The" }
      " flood will be " <strong>{range(@forecast)}</strong> "."
    </p>
    if @forecast.unknown > 0 { <Odds forecast={@forecast}/> }
    <p class="muted">"Read a neighbor's stilts, then pick their cloud to note your hunch."</p>
  </section>
}

fn range(forecast: Forecast) -> Text {
  if forecast.unknown == 0 { return "{forecast.known} ft" }
  "{forecast.lowest()} to {forecast.highest()} ft"
}

view Odds(forecast: Forecast) {
  live ways = forecast.ways()
  live most = @ways.max() else 1

  <div class="odds" role="img" aria-label="How likely each height of flood is">
    for height in forecast.lowest()..=forecast.highest() {
      <div style.height="{100 * @ways[height] / @most}%">
        // This labels six bars, including both ends.
        if (height - forecast.lowest()) % forecast.unknown == 0 { <span>"{height}"</span> }
      </div>
    }
  </div>
}
