// The librarians' list of batches.
import fields
import icons { Icon }
import locale
import extra/data_table
import ../../share/reading_order { isolated }
import ../../share/status { Status }
import ../../src/batches { Summary }
import ../../src/desk
import ./batch_forms { NewBatchDialog }
import ./batch_parts { StatusBadge }
import ./crops { CropMark }
import ./layout { Shell }

data BatchRow {
  id: Text,
  name: Text,
  crop: Text,
  status: Status,
  growers: Int,
  plants: Int,
  fewest_plants: Int,
  seeds: Int,
  size: Int,
  dated: Moment,
}

BatchRow is fields.Fields

fn BatchRow.new(batch: Summary) -> BatchRow {
  BatchRow {
    id: batch.id,
    name: isolated(batch.variety.name),
    crop: isolated(batch.variety.crop),
    status: batch.status,
    growers: batch.totals.growers,
    plants: batch.totals.parent_plants,
    fewest_plants: batch.target.fewest_plants,
    seeds: batch.totals.seeds,
    size: batch.target.seeds,
    dated: batch.dated,
  }
}

view DeskScreen() at "/desk" in Shell {
  live all_batches = await Server.desk.list()
  live statuses = Status.all.map(it => data_table.FilterOption { value: it.name, label: it.label })
  live columns = [
    data_table.column("name", "Variety"),
    data_table.column("crop", "Crop", filter: true),
    data_table.column("status", "Status", options: @statuses),
    data_table.column("growers", "Growers"),
    data_table.column("plants", "Parent plants"),
    data_table.column("seeds", "Seeds"),
    data_table.column("dated", "Date"),
  ]
  live table = data_table.table(
    @all_batches.map(batch => BatchRow(batch)),
    row => row.id,
    @columns,
    default_sort: "status",
  )
  var is_adding = false

  <title>"Blending desk · Seed Pool"</title>
  <header>
    <hgroup>
      <h1>"Blending desk"</h1>
      <p>"Open a batch for each variety, and blend it once enough has come back."</p>
    </hgroup>
    <button class="primary" on.click={@is_adding = true}>
      <Icon name={icons.plus}/>"Open a batch"
    </button>
  </header>
  <data_table.DataTable
    table={@table}
    label="Batches"
    empty="Open your first batch, and growers can report their seed."
  >
    view cell(row, field) {
      match field {
        "name" => <a class="row-link variety" href="/desk/{row.id}">
          <CropMark crop={row.crop}/>{row.name}
        </a>
        "status" => <StatusBadge status={row.status}/>
        "plants" => <OutOf count={row.plants} goal={row.fewest_plants}/>
        "seeds" => <OutOf count={row.seeds} goal={row.size}/>
        "dated" => "{locale.moment_date(row.dated)}"
        else => "{@table.cell_text(row, field)}"
      }
    }
  </data_table.DataTable>
  if @is_adding { <NewBatchDialog on.close={@is_adding = false}/> }
}

view OutOf(count: Int, goal: Int) {
  <span>
    <span class.warning={count < goal}>{count.with_commas()}</span>
    <span class="muted">" / {goal.with_commas()}"</span>
  </span>
}
