import fields
import extra/data_table
import widgets/dialog
import widgets/shortcuts
import ../rules/wake { Weight, gap }
import ./commands
import ./pen

data GapRow { leader: Text, light: Int, medium: Int, heavy: Int }
GapRow is fields.Fields

fn gap_row(leader: Weight) -> GapRow {
  GapRow {
    leader: "Behind a {leader.name}",
    light: gap(leader, :light),
    medium: gap(leader, :medium),
    heavy: gap(leader, :heavy),
  }
}

pub view Help() {
  live columns = [data_table.column("leader", "Gap in seconds", sortable: false)] + Weight.all.map(
    weight => data_table.column(weight.name, weight.label, sortable: false, numeric: true)
  )
  live gaps = data_table.table(Weight.all.map(gap_row), row => row.leader, @columns)

  <dialog.Dialog class="help" aria-label="How it works" on.close={commands.close_help()}>
    <header>
      <h2>"How it works"</h2>
      <button autofocus on.click={commands.close_help()}>"Close"</button>
    </header>
    <p>
      "Aircraft come down the blue routes, wait in the rose loops, and swing round the golden arcs into one line. "
      "Laps use up a long wait, and a wider arc uses up the rest. They land into the wind, on the runway that faces it best."
    </p>
    <p>
      "A heavy aircraft leaves a wake that a light one has to stay well behind. "
      "So the sequencer swaps neighbors to waste less runway time, but never moves anyone more than three places from where they came."
    </p>
    <data_table.Table table={@gaps} label="The gap behind each leader" cards={false}/>
    <p>
      "“Runway time saved” can turn into “Runway time spent” when a near aircraft is let past a far one, using runway time that would have been idle."
    </p>
    <p>"Scroll or pinch to zoom. With a keyboard, Tab to the map. {pen.hint}"</p>
    <shortcuts.Sheet commands={commands.all}/>
  </dialog.Dialog>
}
