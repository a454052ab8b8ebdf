import ./commands
import ./play
import ./views/controls { Controls }
import ./views/field { Field }
import ./views/panel { Briefing, Commentary, Routes, Score }
import ./views/timetable { Timetable }
import ./views/victory { Victory }
import ./views/village { Village }

view Page() {
  <main class="dark game sun-{play.level.sun}" on.keydown={commands.press(event)}>
    <div class="above">
      <header class="masthead">
        <h1>"Knock the Mirrors Round"</h1>
      </header>
      <Timetable/>
      <Briefing/>
    </div>
    <div class="stage"><Field/></div>
    <div class="below">
      <Village sun={play.level.sun} light={play.light}/>
      <Score/>
      <Routes/>
      if play.is_won {
        <Victory/>
      } else {
        <Commentary/>
        <Controls/>
      }
    </div>
  </main>
}
