// The shading that shows when each stretch is in use, and its key.
import ../rules/line { Stretch, stretch_miles }
import ../rules/season { Season }
import ../rules/track as tracks { Span }
import ../state/asking
import ./paper

// Open track is dotted, since the trains would be hard to tell from stripes.
pub view Shading(season: Season) {
  <g class="shading">
    <pattern id="dots" width="8" height="8" patternUnits="userSpaceOnUse">
      <rect width="8" height="8"/>
      <circle cx="2" cy="2" r="0.9"/>
      <circle cx="6" cy="6" r="0.9"/>
    </pattern>
    for track in asking.tracks {
      for span in track.open key span.from {
        <Shade class="open" fill="url(#dots)" season={season} stretch={track.stretch} span={span}/>
      }
      for span in track.taken key span.from {
        <Shade class="taken" season={season} stretch={track.stretch} span={span}/>
      }
    }
  </g>
}

view Shade(season: Season, stretch: Stretch, span: Span, ...rect) {
  <rect
    x={paper.x(season, F64(span.from))}
    y={paper.y(F64(stretch * stretch_miles))}
    width={F64(span.to - span.from) * paper.minute_width(season)}
    height={F64(stretch_miles) * paper.row_height}
    ...
  />
}

pub view Key() {
  <ul class="key" aria-label="Key to the shading">
    <Swatch class="taken" meaning="Taken: a train is on it"/>
    if asking.is_on {
      <Swatch class="open" fill="url(#dots)" meaning="Open: one may be"/>
      <Swatch fill="none" meaning="Empty: none is"/>
    }
  </ul>
}

view Swatch(meaning: Str, ...rect) {
  <li>
    <svg viewBox="0 0 24 16" aria-hidden="true"><rect width="24" height="16" .../></svg>
    {meaning}
  </li>
}
