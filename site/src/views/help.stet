import widgets/dialog
import widgets/shortcuts
import ../commands { commands }

pub view Help(on.close) {
  <dialog.Dialog class="help dark" aria-labelledby="help-title" on.close={on.close()}>
    <h2 id="help-title" tabindex="-1" autofocus>"How to play"</h2>
    <div class="leaves">
      <ul>
        <li>
          <b>"Pull back anywhere on the field, and let go."</b>
          " The ball flies the other way, and your next shot is from where it stops."
        </li>
        <li>
          <b>"A blow turns a mirror by up to four clicks."</b>
          " The harder it is, and the nearer the tip, the more clicks. A blow on the brass pivot never turns it."
        </li>
        <li>
          <b>"Blue shows what your aim would do,"</b>
          " until just after the first mirror. The rest of the rebound is up to you."
        </li>
        <li>
          <b>"Bring every beam to rest on the tower."</b>
          " Both faces of a mirror reflect, and light passes over the ball and the keeper. Anything else stops it."
        </li>
        <li>
          <b>"Par earns three stars,"</b>
          " and up to twice par earns two. Undo is free, and so is the chart, which marks each mirror's right notch in green."
        </li>
        <li>
          <b>"Copy a level to the workshop"</b>
          " to build a field of your own. Win it to set its par, and then send its link to anyone."
        </li>
      </ul>
      <shortcuts.Sheet class="keys" commands={commands}/>
    </div>
    <button class="primary" on.click={on.close()}>"Back to the field"</button>
  </dialog.Dialog>
}

// It's shown at the foot of the field until a new player's first shot.
pub view Coach() {
  <p class="coach">"Pull back anywhere on the field, then let go"</p>
}
