// The time-and-distance chart.
import ../state/session
import ../state/watching
import ./grid { Grid, Places }
import ./paper
import ./sightings { ChosenHour, SightingMark, WatchedHour }

pub view Chart() {
  live season = session.season

  <div class="sheet">
    <div class="layout">
      <Places/>
      <svg
        id="chart"
        viewBox="0 0 {paper.width} {paper.height}"
        role="img"
        aria-label="The time-and-distance chart"
        on.click={watching.pick(paper.spot_under(event, @season).watch(@season))}
      >
        <Grid season={@season}/>
        for entry in session.notebook { <WatchedHour season={@season} entry={entry}/> }
        <ChosenHour season={@season} watch={watching.choice}/>
        for entry in session.notebook {
          for i, sighting in entry.sightings key i {
            <SightingMark season={@season} watch={entry.watch} sighting={sighting}/>
          }
        }
      </svg>
    </div>
  </div>
}
