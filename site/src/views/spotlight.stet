// Picks out the part of the record that a habit misreads, as a highlighter pen would.
import ../rules/bank { Bank }
import ../rules/habit { Habit, average_level, july_starts, june_starts, peak_level }
import ./scale { chart_width, height_y, margin, steps }

pub view Spotlight(bank: Bank, habit: Habit) {
  <path class="spotlight" d={highlighted(bank, habit)}/>
}

fn highlighted(bank: Bank, habit: Habit) -> Text {
  match habit {
    :average => "M{margin} {height_y(average_level(bank.river))} H{chart_width}"
    :spring => steps(bank.river, to: june_starts)
    :drawdown => steps(bank.river, from: july_starts)
    :hollow => bank.hollow.map(hollow => steps(hollow.levels)) else ""
    :peak => {
      week = bank.river.find(peak_level(bank.river)) else panic("the peak is one of the readings")
      steps(bank.river, from: week, to: week + 1)
    }
  }
}
