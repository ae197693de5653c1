import fields
import extra/data_table
import widgets/dialog
import widgets/shortcuts
import ../rules/wake { Weight, gap }
import ./commands
import ./pen

data GapRow { leader: Text, light: Int, medium: Int, heavy: Int }
GapRow is fields.Fields

fn gap_row(leader: Weight) -> GapRow {
  GapRow {
    leader: "Behind a {leader.name}",
    light: gap(leader, :light),
    medium: gap(leader, :medium),
    heavy: gap(leader, :heavy),
  }
}

pub view Help() {
  live columns = [data_table.column("leader", "Gap in seconds", sortable: false)] + Weight.all.map(
    weight => data_table.column(weight.name, weight.label, sortable: false, numeric: true)
  )
  live gaps = data_table.table(Weight.all.map(gap_row), row => row.leader, @columns)

  <dialog.Dialog class="help" aria-label="How it works" on.close={commands.close_help()}>
    <header>
      <h2>"How it works"</h2>
      <button autofocus on.click={commands.close_help()}>"Close"</button>
    </header>
    <p>
      "Aircraft come down the blue routes, wait in the rose loops, and swing round the golden arcs into one line. "
      "Laps use up a long wait, and a wider arc uses up the rest. They land into the wind, on the runway that faces it best."
    </p>
    <p>
      "A heavy aircraft leaves a wake that a light one has to stay well behind. "
      "So the sequencer swaps neighbors to waste less runway time, but never moves anyone more than three places from where they came."
    </p>
    <data_table.Table table={@gaps} label="The gap behind each leader" cards={false}/>
    <h3>"Following an aircraft"</h3>
    <p>
      "With any tool but Erase, click or tap an aircraft to pick it. A row of the board picks one too, and ] and [ step along the line. "
      "It's ringed, and its way ahead is drawn in green. Escape or the card's Close button lets go."
    </p>
    <p>
      "Its card gives its wait: how much later it lands than it could have by the way it came in, with no laps and the tightest arc. "
      "In a queue, each aircraft lands exactly its gap behind the one before. "
      "Click the leader's name to see who is holding everyone up."
    </p>
    <p>
      "“Call in” lands it as soon as the rules allow, though others may then land later. "
      "One aircraft is called at a time, until you withdraw the call or it's cleared, which is when it or one behind it leaves its loop. "
      "One that's cleared can't be called. Nor can anyone while reordering is off, and turning that off withdraws the call."
    </p>
    <p>
      "“One more lap” has it fly at least one lap more than its card gave, whatever you do afterward. "
      "Each aircraft can be given one, unless it's cleared or the lap would make a called aircraft land later."
    </p>
    <h3>"The whole airport"</h3>
    <p>
      "“Mean wait” is that of the last 20 landings, so it shows how well you've shaped the sky. On a phone, tap “Figures” to see it. "
      "When the runway changes, those who are cleared still land on the old one, and “Changing over” counts down to the last of them."
    </p>
    <p>
      "“Runway time saved” can turn into “Runway time spent” when a near aircraft is let past a far one, using runway time that would have been idle."
    </p>
    <h3>"The map and the keys"</h3>
    <p>"Scroll or pinch to zoom. With a keyboard, Tab to the map. {pen.hint}"</p>
    <shortcuts.Sheet commands={commands.all}/>
  </dialog.Dialog>
}
