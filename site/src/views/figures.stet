// Both drawings in words, so that someone with a screen reader has the same figures to work from.
import ../rules/bank { Bank, Record, season_weeks, spot_count }
import ./units { extent_text, in_year, meters }

pub view Figures(bank: Bank) {
  <div class="sr-only figures">
    <h3>"The drawings’ figures, in centimeters"</h3>
    for year, river in bank.rivers key year {
      <p>"The river{in_year(bank, year)}. {weekly(river)}"</p>
      if bank.hollow is some(hollow) {
        <p>
          "The hollow{in_year(bank, year)}, at {extent_text(hollow.extent)}. {weekly(hollow.levels[year])}"
        </p>
      }
    }
    <p>"The ground. {along_bank(bank)}"</p>
  </div>
}

fn weekly(levels: Record) -> Text {
  List.filled_by(season_weeks, week => "Week {week + 1}: {levels[week]}.").join(" ")
}

fn along_bank(bank: Bank) -> Text {
  List.filled_by(spot_count, spot => "From {meters(spot)} m: {bank.ground[spot]}.").join(" ")
}
