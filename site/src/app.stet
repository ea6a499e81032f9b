import ./city
import ./line
import ./lines
import ./track

view Page() {
  <main>
    <h1>"The Office Roller Coaster"</h1>
    <svg class="scene" viewBox="0 0 {line.width} {line.height}" role="img" aria-label="The city">
      <city.Sky daylight={0.0}/>
      <city.Towers line={lines.old_town}/>
      <track.Track line={lines.old_town}/>
      <track.HillSigns line={lines.old_town}/>
    </svg>
  </main>
}
