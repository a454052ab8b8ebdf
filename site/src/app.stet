import ./commands
import ./play
import ./rules/day { levels }
import ./views/controls { Controls }
import ./views/field { Field }

view Page() {
  <main class="dark game sun-{play.level.sun}" on.keydown={commands.press(event)}>
    <header>
      <h1>"Knock the Mirrors Round"</h1>
    </header>
    <div class="stage"><Field/></div>
    <nav aria-label="Levels">
      for index, level in levels key index {
        <button aria-label="{index + 1}. {level.name}" on.click={play.open_level(index)}>
          "{index + 1}"
        </button>
      }
    </nav>
    <Controls/>
  </main>
}
