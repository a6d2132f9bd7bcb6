// The rules, for a visitor on the welcome page and for a racer at any time.
import icons { Icon }
import widgets/dialog
import ../../share/courses { wet_days_per_week }

pub view Rules() {
  <ol class="rules">
    <Rule icon={icons.eye} title="Glimpse the weather">
      "The season's wet and dry days are hidden, but every week has {wet_days_per_week} wet ones. You're shown a few days that nobody else sees."
    </Rule>
    <Rule icon={icons.footprints} title="Walk, or curl up">
      "Whenever you're awake, walk one step or sleep for one to four days. A sleep can't be shortened, and your rivals aren't told how long it is."
    </Rule>
    <Rule icon={icons.cloud_rain} title="Wake in the rain">
      "Wake on a wet day, and you surge twice the days that you slept. Wake or walk on a dry day, and you slip back one, though never behind the start."
    </Rule>
    <Rule icon={icons.droplet} title="Reach the dewdrop">
      "The race skips ahead while everyone sleeps. It ends when someone reaches the dewdrop, or with the season, and whoever is furthest wins."
    </Rule>
    <Rule icon={icons.trophy} title="Play for a cup">
      "A cup is 3 or 5 races. Each gives you 2 points for every rival you beat, and 1 for every one you're level with. The most points wins, and then the most steps. It ends early if the leader can't be caught."
    </Rule>
    <Rule icon={icons.coffee} title="Rest between races">
      "A cup's next race starts when everyone is ready, or after the time for one choice. If you leave, you leave the whole cup, and instinct plays on for you."
    </Rule>
  </ol>
}

view Rule(icon: icons.Drawing, title: Str, children: view()) {
  <li>
    <span class="sign"><Icon name={icon}/></span>
    <div><strong>{title}</strong><p class="muted">children()</p></div>
  </li>
}

pub view HowToPlayButton() {
  var is_open = false

  <button class="ghost small" aria-label="How to play" on.click={@is_open = true}>
    <Icon name={icons.book_open}/>
    <span class="wide-only">"How to play"</span>
  </button>
  if @is_open {
    <dialog.Dialog aria-label="How to play" on.close={@is_open = false}>
      <div class="stack">
        // Otherwise the button would get the focus, and a phone would scroll down to it.
        <h2 tabindex="-1" autofocus>"How to play"</h2>
        <Rules/>
        <p class="example">
          "Say it's day 5, and you know that day 8 is wet. Sleep for 3 days, and you'll wake on day 8 and gain 6 steps. You next choose on day 9."
        </p>
        <button class="primary" on.click={@is_open = false}>"Got it"</button>
      </div>
    </dialog.Dialog>
  }
}
