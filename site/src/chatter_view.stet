// Where racers talk, trade forecasts and bluff.
import icons { Icon }
import ../../src/chatter
import ../../src/races { Racer }

pub view Chatter(code: Str, racers: List<Racer>) {
  live remarks = Server.chatter.list(code)
  var sent_count = 0

  <div class="card stack chatter">
    <h2>"Moss chatter"</h2>
    <div class="remarks" role="log" aria-label="Moss chatter" tabindex="0" follow={@sent_count}>
      if @remarks is some(said) {
        for remark in said {
          seat = racers.first_where(it => it.id == remark.author_id)?.seat
          <p>
            <b class={if seat is some(taken) { "seat-{taken}" } else { "gone" }}>
              {remark.author}
            </b>
            " {remark.text}"
          </p>
        }
        if said.is_empty() {
          <p class="muted">"Share a forecast. It doesn't have to be true."</p>
        }
      }
    </div>
    <form
      class="row"
      on.submit={
        await Server.chatter.say(code, form)
        form.reset()
        @sent_count += 1
      }
    >
      <div>
        <input
          name="text"
          aria-label="Say something"
          placeholder="Say something"
          autocomplete="off"
          required
        />
      </div>
      <button class="icon" aria-label="Send"><Icon name={icons.send}/></button>
    </form>
  </div>
}
