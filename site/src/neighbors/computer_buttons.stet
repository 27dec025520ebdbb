// Lets the host fill an empty plot with a computer neighbor.
import icons { Icon }
import ../../../share/computers { Computer }
import ../../../src/shown_village { ShownVillage }
import ../../../src/villages

pub view ComputerButtons(village: ShownVillage) {
  live absent =
    Computer.all.filter(computer => village.neighbors.all(it => it.computer != computer))

  if not @absent.is_empty() {
    <div class="computers">
      <p class="muted">"Or fill a plot with a computer neighbor."</p>
      for computer in @absent {
        <button
          class="small"
          aria-label="Add {computer.title}"
          on.click={await Server.villages.add_computer(village.id, computer)}
        >
          <Icon name={icons.plus}/>{computer.title}
        </button>
      }
    </div>
  }
}
