import ./console { Controls, Forecast }
import ./game
import ./scene { Scene }

view Page() {
  <main class="dark">
    <header>
      <h1>"The Office Roller Coaster"</h1>
      <Score/>
    </header>
    <div class="stage">
      <Scene/>
      if game.phase is :doors_open(ride) and ride.served() >= 3 {
        <p class="cheer">"{ride.served()} at once!"</p>
      }
    </div>
    <Forecast/>
    <Controls/>
  </main>
}

view Score() {
  <dl class="score">
    <div>
      <dt>"At work"</dt><dd>"{game.commute.delivered()} of {game.commute.workers.size}"</dd>
    </div>
    <div><dt>"Launches"</dt><dd>"{game.commute.launches}"</dd></div>
    <div><dt>"Par"</dt><dd>"{game.morning.par}"</dd></div>
  </dl>
}
