// The first try at every site so far, newest first.
import fields
import extra/data_table
import ../rules/drill { Entry }
import ../rules/progress { Outcome }
import ./lessons { habit_name, skill_name }

pub data Row { number: Int, site: Text, skill: Text, result: Text }
pub Row is fields.Fields

pub view Notebook(entries: List<Entry>) {
  live columns = [
    data_table.column("number", "No."),
    data_table.column("site", "Site"),
    data_table.column("skill", "Skill tested"),
    data_table.column("result", "First try"),
  ]
  live table = data_table.table(entries.reversed().map(row_for), row => "{row.number}", @columns)

  <section class="notebook">
    <h2>"Field notebook"</h2>
    if entries.is_empty() {
      <p class="muted">"Run your first season, and it will be noted here."</p>
    } else {
      <div class="panel">
        <data_table.Table table={@table} label="Field notebook"/>
        if @table.page_count > 1 { <data_table.Footer table={@table}/> }
      </div>
    }
  </section>
}

fn row_for(entry: Entry) -> Row {
  Row {
    number: entry.number,
    site: entry.site_name,
    skill: skill_name(entry.focus),
    result: result_text(entry.outcome),
  }
}

fn result_text(outcome: Outcome) -> Text {
  match outcome {
    :unaided => "Held, unaided"
    :hinted => "Held, with a hint"
    :missed(habit) => "Missed by {habit_name(habit)}"
    :slipped => "Missed"
  }
}
