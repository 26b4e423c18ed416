// The exact count of each source's water.
import fields
import extra/data_table { column }
import widgets/dialog
import ../report { SourceReport, exact_liters }

data Entry { source: Text, surface: Int, soil: Int, drains: Int, poured: Int }
Entry is fields.Fields

fn Entry.of(state: SourceReport) -> Entry {
  tally = state.tally
  Entry {
    source: state.source.label,
    surface: tally.surface,
    soil: tally.soil,
    drains: tally.drains,
    poured: state.poured,
  }
}

pub view Ledger(sources: List<SourceReport>, on.close) {
  live columns = [
    column("source", "Source"),
    column("surface", "On the surface", numeric: true),
    column("soil", "In the soil", numeric: true),
    column("drains", "Down the drains", numeric: true),
    column("poured", "Poured", numeric: true),
  ]
  live table =
    data_table.table(sources.map(Entry.of), entry => entry.source, @columns, is_paged: false)

  <dialog.Dialog class="ledger" aria-label="Every drop" on.close={on.close()}>
    <h2>"Every drop"</h2>
    <p class="muted">
      "In liters, since the first morning. The three places always add up to what was poured."
    </p>
    <data_table.Table table={@table} label="Water by source">
      view cell(entry, field) {
        match field {
          "surface" => "{exact_liters(entry.surface)}"
          "soil" => "{exact_liters(entry.soil)}"
          "drains" => "{exact_liters(entry.drains)}"
          "poured" => <b>{exact_liters(entry.poured)}</b>
          else => "{entry.source}"
        }
      }
    </data_table.Table>
    <button on.click={on.close()}>"Close"</button>
  </dialog.Dialog>
}
