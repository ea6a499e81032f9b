// The driver's controls.
import icons { Icon }
import ./aiming
import ./circuit { Branch, max_strength }
import ./driving
import ./game
import ./hints
import ./phase
import ./planning
import ./presses
import ./undoing

pub view Controls() {
  <section class="console" aria-label="Controls">
    <Tools/>
    <Strengths/>
    <Junction/>
    <Dispatch/>
  </section>
}

// A button that's really disabled would lose the keyboard's focus on every run.
view Dispatch() {
  <div class="dispatch">
    <button class="pencil" aria-disabled={not phase.is_standing} on.click={planning.pencil()}>
      <Icon name={icons.pencil}/>"Pencil"
    </button>
    <button
      id="launch"
      class="launch"
      aria-disabled={not driving.can_launch}
      on.pointerdown={presses.button_down()}
      on.keydown={if event.key is " " | "Enter" and not event.repeat { presses.button_down() }}
      on.click={presses.button_click()}
    >
      if game.has_plan or phase.is_running_plan {
        "Run plan"
      } else if driving.can_try_anyway {
        "Try anyway"
      } else {
        "Launch"
      }
    </button>
  </div>
}

view Tools() {
  <div class="tools choices">
    <button disabled={not undoing.can_undo} on.click={undoing.undo()}>
      <Icon name={icons.step_back}/>"Undo"
    </button>
    <button disabled={not undoing.can_restart} on.click={undoing.restart()}>
      <Icon name={icons.rotate_ccw}/>"Restart"
    </button>
    <button aria-disabled={not aiming.has_preview} on.click={hints.ask()}>
      <Icon name={icons.lightbulb}/>"Hint"
    </button>
  </div>
}

view Strengths() {
  <div class="strengths" role="group" aria-labelledby="strength-title">
    <h2 id="strength-title">"Strength"</h2>
    <div class="choices">
      for strength in 1..=max_strength {
        <button
          class.charged={strength <= aiming.choice.strength}
          class.weak={aiming.is_too_weak(strength)}
          style.height="{F64(36 + 3 * strength) / 16.0}rem"
          aria-label="Strength {strength}"
          aria-pressed={strength == aiming.choice.strength}
          on.click={aiming.set_strength(strength)}
        >
          if aiming.is_too_weak(strength) { <Icon name={icons.undo_2}/> }
          "{strength}"
        </button>
      }
    </div>
  </div>
}

view Junction() {
  <div class="junction" role="group" aria-labelledby="junction-title">
    <h2 id="junction-title">"Branch at the junction"</h2>
    <div class="choices">
      for branch in Branch.all {
        <button
          class="{branch.name}"
          aria-label={branch.label}
          aria-pressed={branch == aiming.choice.branch}
          on.click={aiming.set_branch(branch)}
        >
          {branch.label}
          <small>"{game.commute.circuit.length(branch)} offices"</small>
        </button>
      }
    </div>
  </div>
}
