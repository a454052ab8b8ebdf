import icons { Icon }
import widgets/dialog
import widgets/toasts
import ./commands
import ./fields
import ./following
import ./hints
import ./news
import ./play
import ./rounds
import ./rules/field { Field }
import ./rules/game { Game }
import ./rules/kept { KeptRound }
import ./rules/replay
import ./scores
import ./shelving
import ./sound
import ./views/bench { Bench }
import ./views/controls { Controls }
import ./views/help { Coach, Help }
import ./views/panel { Briefing, Commentary, Routes, Score, Unsaved }
import ./views/playfield { Playfield }
import ./views/shelf { FieldActions, Shelf, WorkshopDoor }
import ./views/timetable { Timetable }
import ./views/tools { Nameplate, Tools }
import ./views/victory { KeepersRound, Victory }
import ./views/village { Village }
import ./workshop

// These cover every handler and task. Only a round that the player has won is ever saved.
claim before scores.record_win(game) {
  game.course is :level(_) and game.shooter == :player and game.round.is_won()
}

claim never uses Storage.set except [
  scores.record_win,
  rounds.keep,
  rounds.set_on_field,
  rounds.note_open,
  fields.store,
  fields.delete,
  sound.toggle,
]

// Only play changes a level's kept round, and it does nothing in the workshop.
claim never uses rounds.keep except [play.start_again, play.take_back, play.advance]

// A field is only added by copying, and only deleted after a yes.
claim never uses fields.add except [shelving.copy_open]
claim before fields.delete(_) { dialog.confirm returned true }

// Only `advance` moves a game on, and it hands over each win. `resume` never gives a won game,
// and a Field only keeps one as a win on that field.
claim never uses Game.tick except [
  play.advance,
  KeptRound.resume,
  Field.with_round,
  replay.first_win,
]

live other_tabs = fields.watch(on.outside_change: following.catch_up())

// The list of fields covers the news, so a press in it doesn't count.
fn note_press() {
  if not shelving.shows_list { news.note(:pressed) }
}

view Page() {
  <main
    class="dark game sun-{workshop.layout.sun}"
    on.pointerdown={note_press()}
    on.keydown={
      note_press()
      commands.press(event)
    }
  >
    <div class="above">
      <header class="masthead">
        <h1>"Knock the Mirrors Round"</h1>
        <button
          class="ghost icon"
          aria-label={if sound.is_muted { "Turn sound on" } else { "Turn sound off" }}
          on.click={commands.run(:toggle_sound)}
        >
          <Icon name={if sound.is_muted { icons.volume_x } else { icons.volume_2 }}/>
        </button>
        <button class="ghost icon" aria-label="How to play" on.click={commands.run(:show_help)}>
          <Icon name={icons.circle_question_mark}/>
        </button>
      </header>
      <Timetable/>
      if play.is_building { <Nameplate/> } else { <Briefing/> }
    </div>
    <div class="stage">
      if play.is_building {
        <Bench/>
      } else {
        <Playfield/>
        if hints.is_newcomer { <Coach/> }
      }
    </div>
    <div class="below">
      if play.is_building { <Tools/> } else { <RoundPanel/> }
      if fields.open is some(field) { <FieldActions field={field}/> }
      <WorkshopDoor/>
    </div>
    if hints.shows_help { <Help on.close={hints.set_help(false)}/> }
    if shelving.shows_list { <Shelf/> }
    <dialog.ConfirmDialog/>
    <toasts.ToastList/>
  </main>
}

view RoundPanel() {
  <Village sun={play.plant.sun} light={play.light}/>
  <Score/>
  <Routes light={play.light}/>
  if play.is_keepers_round {
    <KeepersRound/>
  } else if play.is_won {
    <Victory/>
  } else {
    <Commentary/>
    <Controls/>
    if rounds.is_refused(play.course) { <Unsaved/> }
  }
}
