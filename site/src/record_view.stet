// How someone has done in their finished races.
import extra/data_table
import ../../src/home { Record }

pub view RecordView(record: Record) {
  live columns = [
    data_table.column("name", "Rival"),
    data_table.column("races", "Races", numeric: true),
    data_table.column("ahead", "You were ahead", numeric: true),
    data_table.column("behind", "They were", numeric: true),
  ]
  live table = data_table.table(record.rivals, rival => rival.id, @columns, is_paged: false)

  <h2>"Your record"</h2>
  <dl class="stats">
    <div><dt>"Races finished"</dt><dd>{record.races}</dd></div>
    <div><dt>"Wins"</dt><dd>{record.wins}</dd></div>
  </dl>
  if not record.rivals.is_empty() {
    <data_table.Table table={@table} label="Your rivals" cards={false} style.max-height="24rem"/>
  }
}
