// The book's tables: of firings, of every fired pot, and of glaze batches.
import fields
import locale
import time { Date }
import extra/data_table { DataTable, column }
import ./book { Book, Firing }
import ./pots { Pot, Shade }
import ./swatches { ShadeBar, Swatch }
import ./tally { Tally }
import ./words

data FiringRow {
  id: Int,
  date: Date,
  note: Text,
  pots: Int,
  unlogged: Int,
  score: Int?,
  harmed: Int,
}

FiringRow is fields.Fields

fn firing_row(firing: Firing) -> FiringRow {
  tally = Tally(firing.load.pots.values())
  FiringRow {
    id: firing.id,
    date: firing.date,
    note: firing.note,
    pots: tally.pots,
    unlogged: tally.pots - tally.logged,
    score: tally.score(),
    harmed: tally.harmed,
  }
}

pub view FiringTable(book: Book) {
  live columns = [
    column("date", "Date"),
    column("note", "Note"),
    column("pots", "Pots", numeric: true),
    column("unlogged", "Left to log", numeric: true),
    column("score", "Color", numeric: true),
    column("harmed", "Harmed in firing", numeric: true),
  ]
  live rows = book.firings_by_date().reversed().map(firing_row)
  live table = data_table.table(@rows, row => "{row.id}", @columns)

  <DataTable table={@table} label="Firings">
    view cell(row, field) {
      match field {
        "date" => <a class="row-link" href="/firings/{row.id}">{locale.date(row.date)}</a>
        else => "{@table.cell_text(row, field)}"
      }
    }
  </DataTable>
}

data PotRow {
  firing: Int,
  id: Int,
  name: Text,
  date: Date,
  spot: Text,
  batch: Text,
  color: Text,
  harm: Text,
  earlier: Text,
}

PotRow is fields.Fields

fn pot_rows(firing: Firing) -> List<PotRow> {
  firing.load.pots.map((id, pot) => PotRow {
    firing: firing.id,
    id,
    name: pot.name,
    date: firing.date,
    spot: pot.spot?.name() else "",
    batch: words.batch_name(pot.batch),
    color: words.color_name(pot),
    harm: words.fault_names(pot, :firing),
    earlier: words.fault_names(pot, :before),
  })
}

pub view PotTable(book: Book) {
  live columns = [
    column("name", "Pot"),
    column("date", "Fired"),
    column("spot", "Spot"),
    column("batch", "Glaze batch", filter: true),
    column("color", "Color", filter: true),
    column("harm", "Faults from firing"),
    column("earlier", "Faults from before"),
  ]
  live rows = book.firings_by_date().reversed().flat_map(pot_rows)
  live table = data_table.table(@rows, row => "{row.firing}/{row.id}", @columns)

  <DataTable table={@table} label="Pots">
    view cell(row, field) {
      match field {
        "name" => <a class="row-link" href="/firings/{row.firing}">{row.name}</a>
        "date" => "{locale.date(row.date)}"
        "color" => <span>
          if Shade.all.first_where(it => it.label == row.color) is some(shade) {
            <Swatch shade={shade}/>" "
          }
          {row.color}
        </span>
        else => "{@table.cell_text(row, field)}"
      }
    }
  </DataTable>
}

data BatchRow { name: Text, pots: Int, score: Int?, harmed: Int }
BatchRow is fields.Fields

fn tallies_by_batch(book: Book) -> Map<Text, Tally> {
  var groups = Map<Text, List<Pot>>()
  for firing in book.firings_by_date() {
    for _, pot in firing.load.pots {
      groups.get_or_insert(words.batch_name(pot.batch), []).push(pot)
    }
  }

  Map.of(groups.keys(), name => (name, Tally(groups[name])))
}

pub view BatchTable(book: Book) {
  live columns = [
    column("name", "Glaze batch"),
    column("colors", "Colors", has_data: false),
    column("pots", "Pots logged", numeric: true),
    column("score", "Color", numeric: true),
    column("harmed", "Harmed in firing", numeric: true),
  ]
  live tallies = tallies_by_batch(book)
  live rows = @tallies.map((name, tally) => BatchRow {
    name,
    pots: tally.logged,
    score: tally.score(),
    harmed: tally.harmed,
  })

  live table = data_table.table(@rows, row => row.name, @columns, is_paged: false)

  <data_table.Table table={@table} label="Glaze batches">
    view cell(row, field) {
      match field {
        "colors" => <ShadeBar
          style.min-width="10rem"
          amount_of={shade => @tallies.get(row.name)?.count_of(shade) else 0}
        />
        else => "{@table.cell_text(row, field)}"
      }
    }
  </data_table.Table>
  <p class="muted">
    "A batch's color also depends on where its pots stood. To compare spot by spot, choose the batch on the map."
  </p>
}
