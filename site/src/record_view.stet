// How someone has done in their finished races.
import extra/data_table
import ../../src/home { Record }

pub view RecordView(record: Record) {
  // The name has no width, so it takes the spare room. Otherwise the last column would.
  live columns = [
    data_table.column("name", "Rival", sortable: false),
    data_table.column("races", "Races", sortable: false, width: 65, numeric: true),
    data_table.column("ahead", "Ahead", sortable: false, width: 65, numeric: true),
    data_table.column("behind", "Behind", sortable: false, width: 65, numeric: true),
  ]
  live table = data_table.table(record.rivals, rival => rival.id, @columns, is_paged: false)

  <div class="card stack">
    <h2>"Your record"</h2>
    <dl class="stats">
      <div><dt>"Races finished"</dt><dd>{record.races}</dd></div>
      <div><dt>"Wins"</dt><dd>{record.wins}</dd></div>
      <div><dt>"Cups finished"</dt><dd>{record.cups}</dd></div>
      <div><dt>"Cups won"</dt><dd>{record.cups_won}</dd></div>
    </dl>
    if not record.rivals.is_empty() {
      <data_table.Table table={@table} label="Your rivals" cards={false} style.max-height="24rem"/>
      <small class="muted">"How often you finished ahead of each friend, or behind them."</small>
    }
  </div>
}
