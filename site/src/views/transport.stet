import icons { Icon }
import ../rules/bank { Bank }
import ../season
import ./units { month_of, week_text }

// Plays, pauses and scrubs through the seasons.
pub view Transport(bank: Bank) {
  <div class="transport">
    <button
      class="small"
      aria-label={if season.is_playing { "Pause" } else { "Play" }}
      on.click={if season.is_playing { season.pause() } else { season.play() }}
    >
      <Icon name={if season.is_playing { icons.pause } else { icons.play }}/>
    </button>
    <input
      type="range"
      aria-label="Week"
      min="1"
      max={season.last_position + 1}
      value={season.position + 1}
      on.input={season.seek(value - 1)}
    />
    <span class="date" class.with-year={bank.has_three_years()}>
      "{week_text(bank, season.year, season.week)}, {month_of(season.week).label}"
    </span>
  </div>
}
