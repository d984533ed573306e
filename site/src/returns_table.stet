// Every return for a batch, and how the blend divides it.
import avatar { Avatar }
import calls
import fields
import extra/data_table
import ../../share/reading_order { isolated }
import ../../src/desk { Line, Sheet }
import ./count_in { CountDialog, Received }
import ./lines { portions_of, seeds_drawn }
import ./set_aside { SetAsideButton, SetAsideDialog }

data ReturnRow {
  grower_id: Text,
  name: Text,
  email: Text,
  distinct_name: Text,
  note: Text,
  why_set_aside: Text?,
  is_disabled: Bool,
  has_come_short: Bool,
  plants: Int,
  seeds: Int,
  held_back: Int,
  original_share: Int,
  top_ups: Text,
  came: Int,
  per_plant: F64,
  keep: Int,
  is_received: Bool,
}

ReturnRow is fields.Fields

fn ReturnRow.new(line: Line) -> ReturnRow {
  ReturnRow {
    grower_id: line.grower_id,
    name: line.name,
    email: line.email,
    distinct_name: line.distinct_name,
    note: line.note,
    why_set_aside: line.state.why_set_aside,
    is_disabled: line.state.is_disabled,
    has_come_short: line.tally?.has_come_short() == true,
    plants: line.harvest.plants,
    seeds: line.harvest.seeds,
    held_back: line.held_back,
    original_share: line.original_share,
    top_ups: line.tally?.top_ups.map(seeds => seeds.with_commas()).join(" + ") else "",
    came: line.tally?.handed_over() else 0,
    per_plant: F64(seeds_drawn(line)) / F64(line.harvest.plants),
    keep: portions_of(line).kept(),
    is_received: line.tally is some(tally) and tally.came == tally.asked,
  }
}

pub view ReturnsTable(sheet: Sheet) {
  live is_confirmed = sheet.batch.status.is_confirmed()
  live columns = [
    data_table.column("name", "Grower", cell_class: "wrap"),
    data_table.column("plants", "Plants"),
    data_table.column("seeds", "Saved"),
    data_table.column(
      "held_back",
      "Held back",
      hidden: sheet.lines.all(line => line.held_back == 0),
    ),
    data_table.column("original_share", if @is_confirmed { "Share" } else { "Hands over" }),
    data_table.column(
      "top_ups",
      "Top-ups",
      sortable: false,
      hidden: sheet.round == 0,
      numeric: true,
    ),
    data_table.column("came", "Came", hidden: not @is_confirmed),
    data_table.column("per_plant", "Per plant", cell_class: "wide-only"),
    data_table.column("keep", "Keeps"),
    data_table.column("is_received", "Received", hidden: not @is_confirmed),
    data_table.Column {
      ..data_table.actions_column("Set aside or put back", width: 110),
      hidden: not sheet.batch.status.is_open(),
    },
  ]
  live rows = sheet.lines.map(line => ReturnRow(line))
  live table = data_table.table(@rows, row => row.grower_id, @columns, default_sort: "name")

  // A top-up changes what a tick means, so one that has only just appeared stops the next.
  live decision = calls.deciding_on(sheet.round)
  var asking_about: Line? = none
  var counting_id: Text? = none

  <data_table.Table table={@table} label="Returns" empty="Nobody has reported this variety yet.">
    view cell(row, field) {
      match field {
        "name" => <Grower row={row}/>
        "plants" => "{row.plants.with_commas()}"
        "seeds" => "{row.seeds.with_commas()}"
        "held_back" => <span class="held-back">{row.held_back.with_commas()}</span>
        "original_share" => <b class="hand-over">{row.original_share.with_commas()}</b>
        "top_ups" => <span class="top-ups">{row.top_ups}</span>
        "came" => <span class="came">{row.came.with_commas()}</span>
        "per_plant" => "{row.per_plant.to_fixed(1)}"
        "keep" => "{row.keep.with_commas()}"
        "is_received" => if line_for(sheet, row.grower_id) is some(line)
            and line.tally is some(tally)
            and tally.asked > 0 {
          <Received
            batch_id={sheet.batch.id}
            round={@decision.seen}
            line={line}
            tally={tally}
            on.count={@counting_id = line.grower_id}
          />
        }
        else => if line_for(sheet, row.grower_id) is some(line) {
          <SetAsideButton
            batch_id={sheet.batch.id}
            line={line}
            on.set_aside={@asking_about = line}
          />
        }
      }
    }
  </data_table.Table>

  // A page size that was chosen for more rows outlasts them.
  if @rows.size > 25 or @table.page_count > 1 { <data_table.Footer table={@table}/> }

  // These aren't in the return's row, which someone else's change can take off the page.
  if @asking_about is some(asked) {
    <SetAsideDialog
      batch_id={sheet.batch.id}
      line={line_for(sheet, asked.grower_id) else asked}
      on.close={@asking_about = none}
    />
  }
  if @counting_id is some(id) and line_for(sheet, id) is some(line) and line.tally is some(tally) {
    <CountDialog
      batch_id={sheet.batch.id}
      round={@decision.seen}
      line={line}
      tally={tally}
      key={id}
      on.close={@counting_id = none}
    />
  }
}

fn line_for(sheet: Sheet, grower_id: Str) -> Line? {
  copy sheet.lines.first_where(line => line.grower_id == grower_id)
}

view Grower(row: ReturnRow) {
  <div class="grower">
    <Avatar name={row.name}/>
    <div>
      <b>{isolated(row.name)}</b>
      <small class="email written muted">{isolated(row.email)}</small>
      if row.is_disabled { <span class="badge danger">"Account disabled"</span> }
      if row.has_come_short { <span class="badge warning">"Came short"</span> }
      if row.why_set_aside is some(reason) {
        <small class="written warning">"Set aside: {isolated(reason)}"</small>
      }
      if not row.note.is_blank() { <small class="written muted">{isolated(row.note)}</small> }
    </div>
  </div>
}
