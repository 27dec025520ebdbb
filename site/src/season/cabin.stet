// The drawing of one house.

// `height` is that of its floor, as a percentage of the box that it stands in.
pub view Cabin(seat: Int, rooms: Int, height: F64, is_flooded: Bool = false) {
  live per_floor = if rooms > 9 { 4 } else if rooms > 4 { 3 } else { 2 }

  <div class="house seat-{seat}" class.flooded={is_flooded} style.--across={min(rooms, @per_floor)}>
    <div class="stilts" style.height="{height}%">
      <div class="cabin">
        for floor in reverse 0..rooms.ceil_div(@per_floor) {
          <div class="floor">
            for _room in 0..min(@per_floor, rooms - floor * @per_floor) { <div class="room"></div> }
          </div>
        }
      </div>
    </div>
  </div>
}
