// The heading of each of a village's screens, with the links between them.
import icons { Icon }
import ../../share/bidi { isolate }
import ../../src/shown_village { ShownVillage }

pub view VillageHeader(village: ShownVillage, subtitle: Text, is_almanac: Bool = false) {
  <header>
    <div>
      <h1>{isolate(village.name)}</h1>
      <p class="muted">{subtitle}</p>
    </div>
    <nav aria-label="Village">
      <a href="/villages/{village.id}" aria-current={if not is_almanac { "page" }}>
        <Icon name={icons.house}/>"Play"
      </a>
      <a href="/villages/{village.id}/almanac" aria-current={if is_almanac { "page" }}>
        <Icon name={icons.book_open}/>"Almanac"
      </a>
    </nav>
  </header>
}
