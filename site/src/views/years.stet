// Chooses which year's record is on show, at a site that has three.
import widgets/tabs
import ../help
import ../rules/bank { Bank }
import ../season
import ./chart { Chart }

pub view YearTabs(bank: Bank) {
  <tabs.Tabs
    id="years"
    class="years"
    class.picked-out={help.spotlight == some(:latest)}
    aria-label="Year of the record"
    items={List.filled_by(bank.year_count(), year => year)}
    selected={season.year}
    on.select={season.choose_year(value)}
  >
    view label(year) { "Year {year + 1}" }
  </tabs.Tabs>
}

pub view YearOnShow(bank: Bank) {
  if bank.has_three_years() {
    <tabs.Panel id="years" class="year"><Chart bank={bank} year={season.year}/></tabs.Panel>
  } else {
    <Chart bank={bank} year={season.year}/>
  }
}
