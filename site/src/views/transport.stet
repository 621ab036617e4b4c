import icons { Icon }
import ../season { last_week }
import ./units { month_of }

// Plays, pauses and scrubs through the season.
pub view Transport() {
  <div class="transport">
    <button
      class="small"
      aria-label={if season.is_playing { "Pause" } else { "Play" }}
      on.click={if season.is_playing { season.pause() } else { season.play() }}
    >
      <Icon name={if season.is_playing { icons.pause } else { icons.play }}/>
    </button>
    <input
      type="range"
      aria-label="Week"
      min="1"
      max={last_week + 1}
      value={season.week + 1}
      on.input={season.seek(value - 1)}
    />
    <span class="date">"Week {season.week + 1}, {month_of(season.week).label}"</span>
  </div>
}
