// The rules, as a player reads them.
import icons { Icon }
import ../../share/game { least_rain, most_rain, room_cost, round_count }

pub view HowToPlay(...div) {
  <div ...>
    <h2>"How to play"</h2>
    <ol>
      <Step icon={icons.cloud_rain} title="Learn one valley's rain">
        "From {least_rain} to {most_rain} feet falls in each player's valley. You're told only your own."
      </Step>
      <Step icon={icons.hammer} title="Build in the open">
        "Take turns for {round_count} rounds. A foot of stilts costs 1 timber, and a room costs {room_cost}. Timber can't be saved or moved, and if your time runs out it goes into stilts."
      </Step>
      <Step icon={icons.eye} title="Read your neighbors">
        "One who builds high may know something, or may be luring you into wasting wood."
      </Step>
      <Step icon={icons.droplets} title="Stay above the flood">
        "It rises to the total of all the rain. If your stilts are higher, each room scores a point. If they're level with it or lower, you score nothing."
      </Step>
      <Step icon={icons.trophy} title="Win a match">
        "The host can start a match of 3, 5 or 7 seasons, and the highest total is champion. A missed season scores nothing. The host can end it early, but can't win that way."
      </Step>
      <Step icon={icons.swords} title="Settle a tie">
        "If several lead at the end, the host lets them share the match, or starts one play-off for just them. Its winners are the champions, and if every house floods, they share."
      </Step>
    </ol>
  </div>
}

view Step(icon: icons.Drawing, title: Str, children: view()) {
  <li>
    <span><Icon name={icon}/></span>
    <div><strong>{title}</strong><p class="muted">children()</p></div>
  </li>
}
