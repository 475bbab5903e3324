// The shading that shows when each stretch is in use, and its key.
import ../rules/line { Stretch, stretch_miles }
import ../rules/season { Season }
import ../rules/track as tracks { Span, Track }
import ./paper

pub view Shading(season: Season, tracks: [Track]) {
  <g class="shading">
    for track in tracks {
      for span in track.taken key span.from {
        <Shade class="taken" season={season} stretch={track.stretch} span={span}/>
      }
    }
  </g>
}

view Shade(season: Season, stretch: Stretch, span: Span, ...rect) {
  <rect
    x={paper.x(season, F64(span.from))}
    y={paper.y(F64(stretch * stretch_miles))}
    width={F64(span.to - span.from) * paper.minute_width(season)}
    height={F64(stretch_miles) * paper.row_height}
    ...
  />
}

pub view Key() {
  <ul class="key" aria-label="Key to the shading">
    <Swatch class="taken" meaning="Taken: a train is on it"/>
  </ul>
}

view Swatch(meaning: Str, ...rect) {
  <li>
    <svg viewBox="0 0 24 16" aria-hidden="true"><rect width="24" height="16" .../></svg>
    {meaning}
  </li>
}
