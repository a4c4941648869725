// The book's tables: of firings, of every fired pot, and of glaze batches.
import fields
import locale
import time { Date }
import extra/data_table { Column, DataTable, actions_column, column }
import ./book { Book, Firing }
import ./pots { Reason, Shade }
import ./set_aside { mark_on, marks_over, set_aside_by_batch, set_aside_count }
import ./set_aside_button { BatchSetAsideButton }
import ./swatches { ShadeBar, Swatch }
import ./tally { Tally, tallies_by_batch }
import ./usual { batches_against_usual, firings_against_usual }
import ./usual_figure { UsualFigure, usual_meaning }
import ./words

fn set_aside_column() -> Column { column("set_aside", "Set aside", cell_class: "reasons") }

// Gives a firing's or a batch's own reason, or else how many of its pots other marks cover. Their
// reasons are in the table of pots.
fn what_is_set_aside(own: Reason?, covered: Int) -> Text {
  if own is some(reason) { return reason }
  if covered > 0 { words.pot_count(covered) } else { "" }
}

data FiringRow {
  id: Int,
  date: Date,
  note: Text,
  pots: Int,
  unlogged: Int,
  score: Int?,
  harmed: Int,
  against_usual: Int?,
  set_aside: Text,
}

FiringRow is fields.Fields

fn firing_row(book: Book, firing: Firing, against_usual: Int?) -> FiringRow {
  tally = Tally(firing.load.pots.values())
  FiringRow {
    id: firing.id,
    date: firing.date,
    note: firing.note,
    pots: tally.pots,
    unlogged: tally.pots - tally.logged,
    score: tally.score(),
    harmed: tally.harmed,
    against_usual,
    set_aside: what_is_set_aside(firing.set_aside, set_aside_count(book, firing)),
  }
}

pub view FiringTable(book: Book) {
  live columns = [
    column("date", "Date"),
    column("note", "Note"),
    column("pots", "Pots", numeric: true),
    column("unlogged", "Left to log", numeric: true),
    column("score", "Color", numeric: true),
    column("harmed", "Harmed in firing", numeric: true),
    column("against_usual", "Against usual", numeric: true),
    set_aside_column(),
  ]
  live figures = firings_against_usual(book)
  live rows = book.firings_by_date()
    .reversed()
    .map(firing => firing_row(book, firing, @figures.get(firing.id)))
  live table = data_table.table(@rows, row => "{row.id}", @columns)

  <DataTable table={@table} label="Firings">
    view cell(row, field) {
      match field {
        "date" => <a class="row-link" href="/firings/{row.id}">{locale.date(row.date)}</a>
        "against_usual" => <UsualFigure
          figure={row.against_usual}
          is_set_aside={mark_on(book, :firing(row.id)) is not none}
        />
        else => "{@table.cell_text(row, field)}"
      }
    }
  </DataTable>
  <p class="muted">{usual_meaning}</p>
}

data PotRow {
  firing: Int,
  id: Int,
  name: Text,
  date: Date,
  spot: Text,
  batch: Text,
  color: Text,
  shade: Shade?,
  harm: Text,
  earlier: Text,
  set_aside: Text,
}

PotRow is fields.Fields

fn pot_rows(book: Book, firing: Firing) -> List<PotRow> {
  firing.load.pots.map((id, pot) => PotRow {
    firing: firing.id,
    id,
    name: pot.name,
    date: firing.date,
    spot: pot.spot?.name() else "",
    batch: words.batch_name(pot.batch),
    color: words.color_name(pot),
    shade: pot.shade,
    harm: words.fault_names(pot, :firing),
    earlier: words.fault_names(pot, :before),
    set_aside: words.reasons(marks_over(book, firing, pot)),
  })
}

pub view PotTable(book: Book) {
  live columns = [
    column("name", "Pot"),
    column("date", "Fired"),
    column("spot", "Spot"),
    column("batch", "Glaze batch", filter: true),
    column("color", "Color", filter: true),
    column("harm", "Faults from firing"),
    column("earlier", "Faults from before"),
    set_aside_column(),
  ]
  live rows = book.firings_by_date().reversed().flat_map(firing => pot_rows(book, firing))
  live table = data_table.table(@rows, row => "{row.firing}/{row.id}", @columns)

  <DataTable table={@table} label="Pots">
    view cell(row, field) {
      match field {
        "name" => <a class="row-link" href="/firings/{row.firing}">{row.name}</a>
        "date" => "{locale.date(row.date)}"
        "color" => <span>
          if row.shade is some(shade) {
            <Swatch shade={shade}/>" "
          }
          {row.color}
        </span>
        else => "{@table.cell_text(row, field)}"
      }
    }
  </DataTable>
}

data BatchRow {
  batch: Text,
  name: Text,
  pots: Int,
  score: Int?,
  harmed: Int,
  against_usual: Int?,
  set_aside: Text,
}

BatchRow is fields.Fields

pub view BatchTable(book: Book) {
  live columns = [
    column("name", "Glaze batch", cell_class: "batch-name"),
    column("colors", "Colors", has_data: false),
    column("pots", "Pots logged", width: 116, numeric: true),
    column("score", "Color", width: 84, numeric: true),
    column("harmed", "Harmed in firing", width: 148, numeric: true),
    column("against_usual", "Against usual", width: 140, numeric: true),
    set_aside_column(),
    actions_column("Set aside or count again", width: 132),
  ]
  live tallies = tallies_by_batch(book)
  live figures = batches_against_usual(book)
  live covered = set_aside_by_batch(book)
  live rows = @tallies.map((batch, tally) => BatchRow {
    batch,
    name: words.batch_name(batch),
    pots: tally.logged,
    score: tally.score(),
    harmed: tally.harmed,
    against_usual: @figures.get(batch),
    set_aside: what_is_set_aside(book.batches_set_aside.get(batch), @covered.get(batch) else 0),
  })

  live table = data_table.table(@rows, row => "batch {row.batch}", @columns, is_paged: false)

  <data_table.Table table={@table} label="Glaze batches" class="pin-first">
    view cell(row, field) {
      match field {
        "colors" => <ShadeBar amount_of={shade => @tallies.get(row.batch)?.count_of(shade) else 0}/>
        "against_usual" => <UsualFigure
          figure={row.against_usual}
          is_set_aside={book.batches_set_aside.has(row.batch)}
        />
        "actions" => <BatchSetAsideButton batch={row.batch}/>
        else => "{@table.cell_text(row, field)}"
      }
    }
  </data_table.Table>
  <p class="muted">
    "A batch's color also depends on where its pots stood. To compare spot by spot, choose the batch on the map."
  </p>
  <p class="muted">{usual_meaning}</p>
}
