// The village's talk.
import icons { Icon }
import ../../share/bidi { isolate }
import ../../src/talk { ShownRemark }
import ./words

pub view TalkCard(village_id: Text, remarks: List<ShownRemark>) {
  var sent_count = 0

  <section class="card talk">
    <h2>"Over the fence"</h2>
    <div class="remarks" role="log" aria-label="Village talk" tabindex="0" follow={@sent_count}>
      if remarks.is_empty() {
        <p class="muted">"Tell your neighbors about the weather. It doesn't have to be true."</p>
      }
      <ul>
        for remark in remarks {
          <li class.mine={remark.is_mine}>
            <strong>{words.you_or_name(remark.is_mine, remark.author)}</strong>
            " {isolate(remark.text)}"
          </li>
        }
      </ul>
    </div>
    <form
      on.submit={
        await Server.talk.say(village_id, form)
        form.reset()
        @sent_count += 1
      }
    >
      <div>
        <input
          name="text"
          dir="auto"
          aria-label="Say something"
          placeholder="It's pouring up here…"
          required
          autocomplete="off"
        />
      </div>
      <button class="icon" aria-label="Send"><Icon name={icons.send_horizontal}/></button>
    </form>
  </section>
}
