// The first screen lists the villages that someone lives in, and lets them found another.
import router
import ../../share/bidi { isolate }
import ../../src/shown_village { ListedVillage }
import ../../src/villages
import ./how_to_play { HowToPlay }
import ./layout { Field, Shell }
import ./season/scene { Postcard }
import ./words

view HomeScreen() at "/" in Shell {
  live homes = await Server.villages.mine()

  <main class="flow">
    <h1>"Your villages"</h1>
    if @homes.is_empty() {
      <p class="empty">
        "You don't live in a village yet. Found one, or open a friend's invitation."
      </p>
    }
    <div class="villages">
      for home in @homes { <VillageCard home={home}/> }
      <FoundingForm/>
    </div>
    <HowToPlay class="card"/>
  </main>
}

view VillageCard(home: ListedVillage) {
  <a class="card village" href="/villages/{home.id}">
    <Postcard houses={home.houses}/>
    <h2>{isolate(home.name)}</h2>
    <p class="muted">{words.with_commas(home.neighbors)}</p>
    match home.progress {
      :between_seasons => <span class="badge">"Between seasons"</span>
      :my_turn(round) => <span class="badge warning">"Round {round}: your turn"</span>
      :their_turn(round, name) => <span class="badge primary">
        "Round {round}: {isolate(name)} is building"
      </span>
    }
  </a>
}

view FoundingForm() {
  <form
    class="card"
    on.submit={
      id = await Server.villages.found(form)
      router.push("/villages/{id}")
    }
  >
    <Field
      label="Village name"
      name="name"
      dir="auto"
      placeholder="Reed Bend"
      required
      autocomplete="off"
    />
    <button class="primary">"Found a village"</button>
  </form>
}
