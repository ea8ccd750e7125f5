// Each slam's figures, for a reader who'd like to check the charts or can't see them.
import fields
import extra/data_table
import ../story/inquiry { Inquiry }

data Entry { number: Int, player: Text, tile: Text, force: Int, quality: Int?, hop: Int }

Entry is fields.Fields

const columns: List<data_table.Column> = [
  data_table.column("number", "No.", numeric: true),
  data_table.column("player", "Player"),
  data_table.column("tile", "Tile"),
  data_table.column("force", "Force (N)", numeric: true),
  data_table.column("quality", "Quality (points)", numeric: true),
  data_table.column("hop", "Hop (mm)", numeric: true),
]

pub view Ledger(inquiry: Inquiry) {
  live entries = inquiry.hops.map(hop => Entry {
    number: hop.slam.number,
    player: hop.slam.player.label,
    tile: hop.slam.tile.label(),
    force: hop.slam.force,
    quality: hop.slam.quality,
    hop: hop.length,
  })

  live table =
    data_table.table(@entries, entry => "{entry.number}", columns, default_sort: "number")

  <details class="ledger">
    <summary>"Check the shopkeeper’s notebook"</summary>
    <data_table.Table table={@table} label="Every slam" cards={false}/>
  </details>
}
