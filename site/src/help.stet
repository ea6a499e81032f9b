import widgets/dialog { Dialog }
import widgets/shortcuts
import ./keys

pub view Help(on.close) {
  <Dialog class="help" aria-label="How to play" on.close={on.close()}>
    <h2>"Get everybody to work"</h2>
    <ul>
      <li>
        <strong>"Pick a strength and a branch. "</strong>
        "The train coasts one office for each unit of strength, and its outline shows where it will stop."
      </li>
      <li>
        <strong>"All the doors open together. "</strong>
        "Riders step out only at the office whose logo they wear. Then a waiting worker boards if the car beside them is empty. Where two wait, the one on the right goes first."
      </li>
      <li>
        <strong>"Mind the hills. "</strong>
        "A launch that's weaker than a hill's sign rolls back from it, and isn't counted."
      </li>
      <li>
        <strong>"Serve several people at once. "</strong>
        "Par is the fewest launches possible, and earns three stars. Up to twice par earns two."
      </li>
      <li>
        <strong>"No need to wait. "</strong>
        "While the train is busy, Launch lines up your next launch, which sets off by itself unless it would roll back. Press Launch again to replace it, or Undo to drop it."
      </li>
      <li>
        <strong>"Plan ahead. "</strong>
        "Pencil adds the chosen launch to the timetable without a ride, and you aim on from there, in a blueprint of the city. Nothing pencilled counts until you press Run plan."
      </li>
      <li>
        <strong>"Change your mind. "</strong>
        "Select any entry to change its strength or branch, or to remove it, and those after it are worked out afresh. Selecting a launch you've made takes it and the later ones back into pencil. A run halts before an entry that would roll back, and Undo ends a run."
      </li>
    </ul>
    <div class="wide-only">
      <p>
        "On a keyboard, press 1 to 8 for a strength, and then Space to launch. From Launch, Tab goes to the timetable's entries, and Enter selects one."
      </p>
      <shortcuts.Sheet commands={keys.named}/>
    </div>
    <footer><button class="primary" on.click={on.close()}>"All aboard"</button></footer>
  </Dialog>
}
