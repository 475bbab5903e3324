// The time-and-distance chart.
import ../state/playback
import ../state/session
import ../state/watching
import ./grid { Grid, Places }
import ./paper
import ./sightings { ChosenHour, SightingMark, WatchedHour }

pub view Chart() {
  live season = session.season

  <div class="sheet">
    <div class="layout">
      <Places/>
      <svg
        id="chart"
        viewBox="0 0 {paper.width} {paper.height}"
        role="img"
        aria-label="The time-and-distance chart"
        on.click={watching.pick(paper.spot_under(event, @season).watch(@season))}
      >
        <Grid season={@season}/>
        for entry in playback.notebook { <WatchedHour season={@season} entry={entry}/> }
        <ChosenHour season={@season} watch={watching.choice}/>
        for entry in playback.notebook {
          for i, sighting in entry.sightings key i {
            <SightingMark
              season={@season}
              watch={entry.watch}
              sighting={sighting}
              watched_until={playback.watched_until(entry)}
            />
          }
        }
        if playback.show is not none {
          <path
            class="now"
            d="M {paper.x(@season, playback.minute)} {paper.top - 14.0} V {paper.bottom + 14.0}"
          />
        }
      </svg>
    </div>
  </div>
}
