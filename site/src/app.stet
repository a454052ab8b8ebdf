import ./commands
import ./play
import ./rules/day { levels }
import ./views/controls { Controls }
import ./views/field { Field }
import ./views/panel { Briefing, Commentary, Routes, Score }

view Page() {
  <main class="dark game sun-{play.level.sun}" on.keydown={commands.press(event)}>
    <div class="above">
      <header class="masthead">
        <h1>"Knock the Mirrors Round"</h1>
      </header>
      <nav aria-label="Levels">
        for index, level in levels key index {
          <button
            aria-label="{index + 1}. {level.name}"
            on.click={commands.run(:open_level(index))}
          >
            "{index + 1}"
          </button>
        }
      </nav>
      <Briefing/>
    </div>
    <div class="stage"><Field/></div>
    <div class="below">
      <Score/>
      <Routes/>
      <Commentary/>
      <Controls/>
    </div>
  </main>
}
