// How a cup stands, and who has won it.
import fields
import icons { Icon }
import locale
import extra/data_table
import ../../src/cup { Score }
import ../../src/races { Racer }
import ./held_result { ShownRace }
import ./words

data Line { seat: Int, place: Text, name: Text, points: Int, steps: Int }

Line is fields.Fields

fn line_of(racer: Racer, score: Score) -> Line {
  Line {
    seat: racer.seat,
    place: words.ordinal(score.place),
    name: racer.name,
    points: score.points,
    steps: score.steps,
  }
}

// Each race's column is named by its number.
fn columns_for(race_count: Int) -> List<data_table.Column> {
  var columns: List<data_table.Column> = [
    data_table.column("place", "Place", sortable: false),
    data_table.column("name", "Racer", sortable: false, cell_class: "wrap"),
  ]

  for number in 1..=race_count {
    columns.push(data_table.column("{number}", "{number}", numeric: true, has_data: false))
  }

  columns.push(data_table.column("points", "Points", sortable: false))
  columns.push(data_table.column("steps", "Steps", sortable: false))
  columns
}

pub view Standings(race: ShownRace) {
  live scores = race.standings
  live lines =
    race.racers.sorted_by(it => @scores[it.seat].place).map(it => line_of(it, @scores[it.seat]))
  live columns = columns_for(race.format.race_count)
  live table = data_table.table(@lines, line => "{line.seat}", @columns)

  <div class="card stack standings">
    <h2>"Standings"</h2>
    <data_table.Table table={@table} label="Standings" cards={false}>
      view cell(line, field) {
        if field.to_int() is some(number) {
          <span class="points">
            if @scores[line.seat].race_points.get(number - 1) is some(points) {
              "{points}"
            } else {
              "–"
            }
          </span>
        } else {
          <span class.mine={race.racers[line.seat].is_me}>{@table.cell_text(line, field)}</span>
        }
      }
    </data_table.Table>
    <small class="muted">
      "Each race gives 2 points for every rival you beat, and 1 for every one you're level with. Steps break a tie."
    </small>
  </div>
}

pub view Champions(race: ShownRace) {
  live races_run = race.latest_round + 1
  live winners = race.racers.filter(it => race.standings[it.seat].place == 1)

  <div class="champions" role="status">
    <Icon name={icons.trophy}/>
    <div>
      <h2>{announcement(@winners)}</h2>
      if @races_run < race.format.race_count {
        <p>"Nobody could catch up, so the cup ended after race {@races_run}."</p>
      }
    </div>
  </div>
}

fn announcement(winners: [Racer]) -> Text {
  if winners is [only] {
    return if only.is_me and only.kind is :person {
      "You win the cup!"
    } else {
      "{only.name} wins the cup!"
    }
  }

  "{locale.list(winners.map(it => it.name))} win the cup!"
}
