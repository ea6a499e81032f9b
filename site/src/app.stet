import icons { Icon }
import widgets/shortcuts
import widgets/tooltips { Tooltips }
import ./console { Controls }
import ./entries { Entries }
import ./forecast { Forecast }
import ./game
import ./help { Help }
import ./keys
import ./phase
import ./results { MorningPicker, Result }
import ./sound
import ./stage { Stage }

type Overlay = mornings | help

var overlay: Overlay? = none

view Page() {
  var listener = shortcuts.Listener()

  <main
    class="dark"
    on.keydown={if @listener.press(event, keys.all) is some(id) { keys.run(id, event.repeat) }}
  >
    <Header/>
    <Stage/>
    <Forecast/>
    <Controls/>
    <Entries/>
    if @overlay is some(:mornings) { <MorningPicker on.close={@overlay = none}/> }
    if @overlay is some(:help) { <Help on.close={@overlay = none}/> }
    if game.commute.is_over() and phase.is_standing {
      <Result is_covered={@overlay is not none} on.browse={@overlay = :mornings}/>
    }
    <Tooltips/>
  </main>
}

view Header() {
  <header>
    <h1>"The Office Roller Coaster"</h1>
    <button id="mornings" aria-haspopup="dialog" on.click={@overlay = :mornings}>
      "{game.number + 1}. {game.morning.title}" <Icon name={icons.chevron_down}/>
    </button>
    <p class="tip">{game.morning.tip}</p>
    <Score/>
    <div class="row">
      <button
        class="icon"
        aria-label="Sound"
        data-tip="Sound"
        aria-pressed={sound.is_on}
        on.click={sound.toggle()}
      >
        <Icon name={if sound.is_on { icons.volume_2 } else { icons.volume_x }}/>
      </button>
      <button
        class="icon"
        aria-label="How to play"
        data-tip="How to play"
        on.click={@overlay = :help}
      >
        <Icon name={icons.circle_question_mark}/>
      </button>
    </div>
  </header>
}

view Score() {
  <dl class="score">
    <div>
      <dt>"At work"</dt><dd>"{game.commute.delivered()} of {game.commute.workers.size}"</dd>
    </div>
    <div><dt>"Launches"</dt><dd>"{game.commute.launches}"</dd></div>
    <div><dt>"Par"</dt><dd>"{game.morning.par}"</dd></div>
  </dl>
}
