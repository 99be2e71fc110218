// The logbook as the page shows it. It lies over the sky, and the disk runs on behind it.
import browser
import fields { Fields }
import icons { Icon }
import extra/data_table { Column, Query, column }
import ./flares_csv { flares_csv }
import ./logbook { Row, rows_kept }
import ./notation { in_days, peak_text }
import ./session
import ./term { Term }
import ./usual_gap { UsualGap }

var is_open = false

pub fn toggle() { @is_open = not @is_open }

fn close() {
  @is_open = false
  Window.focus("logbook-button")
}

fn download() {
  Files.download(Files.from_bytes("flares.csv", "text/csv", flares_csv(session.logged_rows)))
}

pub view LogbookButton() {
  <button id="logbook-button" class="small" aria-expanded={@is_open} on.click={toggle()}>
    <Icon name={icons.notebook_text}/>
    "Logbook"
  </button>
}

pub view LogbookPanel() {
  if not @is_open { return }
  <section
    id="logbook"
    aria-labelledby="logbook-title"
    tabindex="0"
    autofocus
    on.keydown.escape={close()}
  >
    <div class="top">
      <h2 id="logbook-title">"Logbook"</h2>
      <button class="small" on.click={download()}><Icon name={icons.download}/>"Download"</button>
      <button class="ghost icon small" aria-label="Close the logbook" on.click={close()}>
        <Icon name={icons.x}/>
      </button>
    </div>
    <Gaps gaps={session.usual_gaps}/>
    <Flares rows={session.logged_rows} dropped={session.rows_dropped}/>
  </section>
}

fn number_column(field: Str, label: Str) -> Column {
  column(field, label, sortable: false, numeric: true)
}

// Neither table is ever split into pages.
const one_page = Query { page_size: rows_kept }

data GapLine { feed: Text, count: Text, mean: Text, shortest: Text, longest: Text }

GapLine is Fields

fn GapLine.of(gap: UsualGap) -> GapLine {
  GapLine {
    feed: "{gap.feed}%",
    count: "{gap.count}",
    mean: in_days(gap.mean),
    shortest: in_days(gap.shortest),
    longest: in_days(gap.longest),
  }
}

const gap_columns: List<Column> = [
  column("feed", "Feed", sortable: false),
  number_column("count", "Gaps"),
  number_column("mean", "Mean"),
  number_column("shortest", "Shortest"),
  number_column("longest", "Longest"),
]

view Gaps(gaps: [UsualGap]) {
  live lines = gaps.map(GapLine.of)
  live by_feed = data_table.table(@lines, line => line.feed, gap_columns, one_page)

  <h3>"The usual gap, in days"</h3>
  if gaps.is_empty() {
    <p id="no-gaps">
      "No fair gap yet. To get one, leave Feed alone and pour nothing from the beginning of one "
      "flare to the beginning of the next."
    </p>
    return
  }
  <data_table.Table table={@by_feed} label="The usual gap" cards={false} id="gaps"/>
}

// A row as it's written.
data FlareLine {
  flare: Text,
  began: Text,
  gap: Text,
  lasted: Text,
  peak: Text,
  feed: Text,
  is_poured: Bool,
  is_over: Bool,
  row: Row,
}

FlareLine is Fields

fn FlareLine.of(row: Row) -> FlareLine {
  FlareLine {
    flare: "{row.number}",
    began: in_days(row.began),
    gap: row.gap.map(in_days) else "none",
    lasted: in_days(row.lasted),
    peak: "×{peak_text(row.peak)}",
    feed: row.feed.map(feed => "{feed}%") else "changed",
    is_poured: row.is_poured,
    is_over: row.is_over,
    row,
  }
}

const flare_columns: List<Column> = [
  column("flare", "Flare", sortable: false),
  number_column("began", "Began"),
  number_column("gap", "Gap"),
  number_column("lasted", "Lasted"),
  number_column("peak", "Peak"),
  number_column("feed", "Feed"),
]

fn newest_first(rows: [Row]) -> List<FlareLine> { rows.reversed().map(FlareLine.of) }

fn notice_of(dropped: Size) -> Text? {
  if dropped == 0 { return none }
  "Only the latest {rows_kept} flares are kept. The usual gap still counts the earlier ones."
}

view Flares(rows: [Row], dropped: Size) {
  live lines = newest_first(rows)
  live flares = data_table.table(@lines, line => line.flare, flare_columns, one_page)

  <h3>"Flares"</h3>
  if rows.is_empty() {
    <p>"No flares yet. Each gets a row as it begins."</p>
    return
  }
  <p>"Times are in days. Press a flare's number to see its gas."</p>
  if notice_of(dropped) is some(notice) { <p>{notice}</p> }
  <data_table.Table table={@flares} label="Flares" cards={false} id="flares">
    view row(index, row) { <FlareRow flares={@flares} index={index} row={row}/> }
  </data_table.Table>
}

view FlareRow(flares: data_table.table<FlareLine>, index: Size, row: data_table.Row<FlareLine>) {
  var shows_gas = false

  <data_table.TableRow table={flares} index={index} row={row} class="flare">
    view cell(line, field) {
      if field == "flare" {
        <button
          class="ghost small"
          aria-label="Gas of flare {line.flare}"
          aria-expanded={@shows_gas}
          on.click={@shows_gas = not @shows_gas}
        >
          <Icon name={if @shows_gas { icons.chevron_down } else { icons.chevron_right }}/>
          {line.flare}
        </button>
      } else {
        "{flares.cell_text(line, field)}"
      }
      if field == "lasted" and not line.is_over { <em class="under-way">" under way"</em> }
      if field == "feed" and line.is_poured { <em class="poured">" poured"</em> }
    }
  </data_table.TableRow>
  if @shows_gas {
    <tr class="gas">
      <td colspan={flare_columns.size}>
        <GasSum row={row.record.row}/>
      </td>
    </tr>
  }
}

view GasSum(row: Row) {
  shown = row.figures()

  <dl>
    <Term label="In the disk when it began" figure={shown.before}/>
    <Term label="+ Arrived" figure={shown.arrived}/>
    <Term label="− Swallowed" figure={shown.swallowed}/>
    <Term label="− Flung off" figure={shown.flung_off}/>
    <Term
      label="= In the disk {if row.is_over { "when it ended" } else { "now" }}"
      figure={shown.after}
    />
  </dl>
}
