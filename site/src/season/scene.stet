// The picture of a season: a cloud over each player's valley, and their houses along the river.
import ../../../share/game { most_rain, round_count, timber_per_round }
import ../../../src/board { Plot }
import ../../../src/game/season { House }
import ./cabin { Cabin }

// `water` is in feet, and is 0 until the flood. `cloud` draws what's known of one player's
// rainfall.
pub view Scene(plots: List<Plot>, water: Int, cloud: view(Plot)) {
  live top = gauge_height(plots.size)

  <div class="scene" style.--plots={plots.size}>
    <Hills/>
    <div class="rain"></div>
    <div class="clouds">
      for plot in plots {
        <div class="cloud" class.mine={plot.is_mine}>cloud(plot)</div>
      }
    </div>
    <div class="bank" aria-hidden="true">
      for feet in 0..=@top by 5 {
        <div class="tick" style.bottom="{percent_of(feet, @top)}%">
          if not is_near_badge(feet, water, @top) { <span>"{feet}"</span> }
        </div>
      }
      for plot in plots {
        <Cabin
          seat={plot.seat}
          rooms={plot.rooms}
          height={percent_of(plot.stilts, @top)}
          is_flooded={water > 0 and plot.stilts <= water}
        />
      }
      <div class="water" style.height="{percent_of(water, @top)}%">
        if water > 0 { <span>"{water} ft"</span> }
      </div>
    </div>
  </div>
}

// A small picture of just the houses.
pub view Postcard(houses: List<House>) {
  <div class="scene postcard" style.--plots={max(1, houses.size)} aria-hidden="true">
    <Hills/>
    <div class="bank">
      for seat, house in houses key seat {
        height = percent_of(house.stilts, gauge_height(houses.size))
        <Cabin seat={seat} rooms={house.rooms} height={height}/>
      }
    </div>
  </div>
}

// A house as it begins, for a picture that isn't of a real season.
pub fn bare_plot(seat: Int) -> Plot {
  Plot { seat, name: "", is_mine: false, is_computer: false, stilts: 0, rooms: 1 }
}

// The gauge fits both the tallest stilts and the highest flood that there could be.
fn gauge_height(player_count: Int) -> Int {
  max(round_count * timber_per_round(player_count), most_rain * player_count)
}

// Whether the flood's badge could touch this label. On the shortest gauge, of 10rem, the badge
// reaches 7% each way from the water, and a label stands just over 9% above its line.
fn is_near_badge(feet: Int, water: Int, top: Int) -> Bool {
  water > 0 and -16.5 < percent_of(feet - water, top) < 7.5
}

fn percent_of(feet: Int, top: Int) -> F64 { 100.0 * F64(feet) / F64(top) }

view Hills() {
  <svg class="hills" viewBox="0 0 120 40" preserveAspectRatio="none" aria-hidden="true">
    <path d="M0 12Q8 0 16 8T32 8T48 8T66 7T84 8T102 7T120 9V40H0Z"/>
    <path d="M0 18Q10 26 20 19T42 20T64 18T88 21T120 16V40H0Z"/>
    <path d="M0 31Q16 25 32 30T66 30T96 29T120 31V40H0Z"/>
  </svg>
}
