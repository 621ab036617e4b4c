// Picks out the part of the record that a habit misreads, as a highlighter pen would.
import ../rules/bank { Bank }
import ../rules/habit { Habit, average_level, july_starts, june_starts, peak_level }
import ./scale { chart_width, height_y, margin, steps }

pub view Spotlight(bank: Bank, year: Size, habit: Habit) {
  <path class="spotlight" d={highlighted(bank, year, habit)}/>
}

fn highlighted(bank: Bank, year: Size, habit: Habit) -> Text {
  river = bank.rivers[year]
  match habit {
    :average => "M{margin} {height_y(average_level(river))} H{chart_width}"
    :spring => steps(river, to: june_starts)
    :drawdown => steps(river, from: july_starts)
    :hollow => bank.hollow.map(hollow => steps(hollow.levels[year])) else ""
    :latest => if year < bank.latest_year() { steps(river) } else { "" }
    :peak => {
      week = river.find(peak_level(river)) else panic("the peak is one of the readings")
      steps(river, from: week, to: week + 1)
    }
  }
}
