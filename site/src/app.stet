import icons { Icon }
import ./console { Controls, Forecast }
import ./game
import ./results { MorningPicker, Result }
import ./scene { Scene }

var is_picking = false

view Page() {
  <main class="dark">
    <header>
      <h1>"The Office Roller Coaster"</h1>
      <button id="mornings" aria-haspopup="dialog" on.click={@is_picking = true}>
        "{game.number + 1}. {game.morning.title}" <Icon name={icons.chevron_down}/>
      </button>
      <p class="tip">{game.morning.tip}</p>
      <Score/>
    </header>
    <div class="stage">
      <Scene/>
      if game.phase is :doors_open(ride) and ride.served() >= 3 {
        <p class="cheer">"{ride.served()} at once!"</p>
      }
    </div>
    <Forecast/>
    <Controls/>
    if game.commute.is_over() and game.phase is :standing {
      <Result on.browse={@is_picking = true}/>
    }
    if @is_picking { <MorningPicker on.close={@is_picking = false}/> }
  </main>
}

view Score() {
  <dl class="score">
    <div>
      <dt>"At work"</dt><dd>"{game.commute.delivered()} of {game.commute.workers.size}"</dd>
    </div>
    <div><dt>"Launches"</dt><dd>"{game.commute.launches}"</dd></div>
    <div><dt>"Par"</dt><dd>"{game.morning.par}"</dd></div>
  </dl>
}
