// What the page says in words about the level, its beams and the shots.
import ../aiming
import ../fields
import ../news
import ../play
import ../rules/field { longest_par }
import ../rules/light { Light }
import ../rules/progress { stars }
import ../wording { outcome, prospect, route, what_is_allowed }
import ./timetable { Stars }

pub view Briefing() {
  <section class="briefing">
    if play.level is some(level) {
      <h2>{level.name} <small>{level.hour}</small></h2>
      <p>{level.story}</p>
    } else if fields.open is some(field) {
      <h2>
        <span class="name">{field.name}</span>
        if field.par() is some(par) {
          <Stars class="field-stars" count={field.best.map(best => stars(best, par)) else 0}/>
        }
      </h2>
      <p>
        <RefusalNote/>
        <ParNews/>
        if field.is_own() { "This is your own field." } else { "This field was sent to you." }
        if field.par() is none { " Win it in {longest_par} shots or fewer to set its par." }
        if field.best is some(best) { " Your best is {best}." }
      </p>
    }
  </section>
}

pub view RefusalNote() {
  refusal = news.shown.refusal else return

  <strong class="refusal">"{what_is_allowed(refusal)} "</strong>
}

pub view ParNews() {
  for par in news.shown.lost_pars { <strong class="loss">"The par of {par} is lost. "</strong> }
  if news.shown.win is some(win) {
    <strong class="gain">
      "This scenery lets your round win, "
      if win.is_new_par {
        "so the par is now {win.shots}. "
      } else {
        "in {win.shots.with_noun("shot", "shots")}. "
      }
    </strong>
  }
}

pub view Score() {
  <dl class="score">
    <div>
      <dt>"On the tower"</dt>
      <dd class="beams">"{play.light.credited.size} of {play.light.beams.size}"</dd>
    </div>
    <div><dt>"Shots"</dt><dd class="shots">"{play.round.shots}"</dd></div>
    <div><dt>"Par"</dt><dd class="par">{play.par.map(par => "{par}") else "–"}</dd></div>
  </dl>
}

pub view Routes(light: Light) {
  <ol class="routes" aria-label="Where each beam goes">
    for i, beam in light.beams key i {
      <li class.home={light.credited.has(i)}>
        <b>"{i + 1}"</b><span class="route">{route(beam)}</span>
      </li>
    }
  </ol>
}

pub view Commentary() {
  <dl class="commentary">
    <dt>"Last shot"</dt>
    <dd class="last-shot" aria-live="polite">
      if play.is_moving {
        "Rolling…"
      } else if play.shot is some(shot) {
        {outcome(shot.bumps)}
      } else {
        "–"
      }
    </dd>
    <dt>"This aim"</dt>
    <dd class="this-aim">
      if aiming.forecast is some(forecast) { {prospect(forecast)} } else { "–" }
    </dd>
  </dl>
}

pub view Unsaved() {
  <p class="unsaved" role="alert">"This round couldn't be saved, so a reload would end it."</p>
}
