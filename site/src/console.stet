// The driver's controls.
import icons { Icon }
import ./circuit { Branch, max_strength }
import ./game

pub view Forecast() {
  <p
    class="forecast"
    class.serves={game.ride.deliveries() + game.ride.pickups() > 0}
    class.rolls-back={game.ride.outcome is :rolls_back(_)}
    role="status"
  >
    {game.ride.forecast()}
  </p>
}

pub view Controls() {
  <section class="console" aria-label="Controls">
    <Strengths/>
    <Junction/>
    <button id="launch" class="launch" on.click={game.launch()}>
      if game.ride.outcome is :stops(_) { "Launch" } else { "Try anyway" }
    </button>
  </section>
}

view Strengths() {
  <div class="strengths" role="group" aria-labelledby="strength-title">
    <h2 id="strength-title">"Strength"</h2>
    <div class="choices">
      for strength in 1..=max_strength {
        <button
          class.charged={strength <= game.choice.strength}
          class.weak={game.is_too_weak(strength)}
          style.height="{36 + 3 * strength}px"
          aria-label="Strength {strength}"
          aria-pressed={strength == game.choice.strength}
          on.click={game.set_strength(strength)}
        >
          if game.is_too_weak(strength) { <Icon name={icons.undo_2}/> }
          "{strength}"
        </button>
      }
    </div>
  </div>
}

view Junction() {
  <div class="junction" role="group" aria-labelledby="junction-title">
    <h2 id="junction-title">"Branch at the junction"</h2>
    <div class="choices">
      for branch in Branch.all {
        <button
          class="{branch.name}"
          aria-label={branch.label}
          aria-pressed={branch == game.choice.branch}
          on.click={game.set_branch(branch)}
        >
          {branch.label}
          <small>"{game.commute.circuit.length(branch)} offices"</small>
        </button>
      }
    </div>
  </div>
}
