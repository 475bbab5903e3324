// The rules, and how to work the chart.
import widgets/dialog
import widgets/shortcuts
import ../commands
import ../rules/train { Kind }

pub view Help(on.close) {
  <dialog.Dialog aria-label="How to play" class="help" on.close={on.close()}>
    <h2 tabindex="-1" autofocus>"How to play"</h2>
    <p>
      "Each day, send Fly to watch one place for one hour. Chart every train in as few days as you "
      "can, show the stationmaster, and then plan a day on which she races them all."
    </p>
    <h3>"How the railway runs"</h3>
    <ul>
      <li>
        "The timetable is the same every day, and every train runs from one end to the other."
      </li>
      <li>
        "Places are a mile apart. A mile takes an express {Kind.express.pace} minutes, a local "
        "{Kind.local.pace} and a goods {Kind.goods.pace}."
      </li>
      <li>
        "The track from one siding to the next holds one train at a time, whichever way it's going."
      </li>
      <li>
        "A train waits at a siding only if the track ahead is taken, and "
        <b>"leaves in the very minute that it clears"</b>
        ". So a wait gives away another train, and a train that takes over the track with no minute to spare has probably been waiting."
      </li>
      <li>
        "Every wait is for just one train, which entered the track ahead before the wait began, and clears it as the wait ends."
      </li>
    </ul>
    <h3>"Working the chart"</h3>
    <ul>
      <li>"Click blank paper to pick a place and an hour."</li>
      <li>
        "Click a sighting to draw its train, or drag across the paper to rule one of your own."
      </li>
      <li>"Drag a train to retime it. Pull its ◁ ▷ handles apart to make it wait at a siding."</li>
      <li>
        "When you've finished with a train, press “Ink it” in its panel, and nothing can knock it. That's free, and “Back to pencil” undoes it. "
        "Your ink has ticks across it, and is still a guess until the stationmaster passes it."
      </li>
      <li>
        "Track is shaded where a sighting shows it to be taken. Ask the signalman to find out what else is certain, though you'll then earn two bones at most."
      </li>
    </ul>
    <details>
      <summary>"Keys"</summary><shortcuts.Sheet commands={commands.listed}/>
    </details>
    <footer><button class="primary" on.click={on.close()}>"Off we go"</button></footer>
  </dialog.Dialog>
}
