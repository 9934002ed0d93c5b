// The section of the books that says how each group's trips have gone.
import extra/data_table
import ../rules/kinds { Kind }
import ./report { Gamblers, Report, plural }

pub view Gambles(figures: Report, ...details) {
  live columns = [
    data_table.column("kind", "How often they paid", sortable: false),
    data_table.column("set_out", "Set out", sortable: false),
    data_table.column("under_way", "Under way", sortable: false),
    data_table.column("paid", "Paid", sortable: false),
    data_table.column("lost", "Lost", sortable: false),
    data_table.column("starved", "Starved", sortable: false),
  ]

  live groups = data_table.table(figures.gamblers, group => name_of(group), @columns)

  <details class="gambles" ...>
    <summary>"Gambles"</summary>
    <data_table.Table table={@groups} label="Trips" cards={false}>
      view cell(group, field) {
        if field == "kind" { <Odds group={group}/> } else { "{@groups.cell_text(group, field)}" }
      }
    </data_table.Table>
    <p>"Mean caution of the living (under 100 is bold)"</p>
    <p class="cautions">
      for kind in Kind.all {
        mean = figures.mean_cautions[Int(kind)].map(caution => caution.to_fixed(1)) else "–"
        <span class="swatched of-{kind.name}">"{plural(kind)} {mean}"</span>
      }
    </p>
  </details>
}

fn name_of(group: Gamblers) -> Text { "{group.temper.name} {plural(group.kind)}" }

view Odds(group: Gamblers) {
  percent = group.percent_paid()

  <div class="group">{name_of(group)}</div>
  <div class="odds of-{group.kind.name}">
    <div class="gauge"><div style.width="{percent else 0}%"></div></div>
    <b>
      if percent is some(paid) { "{paid}%" } else { "–" }
    </b>
  </div>
}
