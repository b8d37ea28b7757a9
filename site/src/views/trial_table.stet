import extra/data_table { Query, column }
import ../rules/report { Report, Row }
import ../rules/wording { sealed }
import ./look_strip { LookStrip }

const rows_per_page = 100

const columns = [
  column("trial", "Trial"),
  column("stage", "Stage"),
  column("picture", "Picture"),
  column("looks", "Looks", has_data: false),
  column("looking", "Looking (s)"),
  column("length", "Length (s)"),
  column("ending", "Ended by"),
  column("part", "Used as", cell_class: "wrap"),
]

pub view TrialTable(report: Report) {
  var query = Query { page_size: rows_per_page }
  live table = data_table.table(
    report.rows,
    row => "{row.trial}",
    columns,
    @query,
    default_sort: "trial",
    on.query: @query = value,
  )
  live longest = report.rows.map(row => row.length.units).max() else 0

  <data_table.Table
    table={@table}
    label="Trials"
    empty="No trials were run."
    cards={false}
    class="trials"
  >
    view cell(row, field) {
      match field {
        "picture" => match row.picture {
          none => <span class="muted">{sealed}</span>
          some(picture) if row.role == :novel => <strong class="new">"{picture} (new)"</strong>
          some(picture) => "{picture}"
        }
        "looks" => <Looks report={report} row={row} span={max(1, @longest)}/>
        "part" => <UsedAs row={row}/>
        else => "{@table.cell_text(row, field)}"
      }
    }
  </data_table.Table>
  if report.visit.baby() is some(baby) {
    <small class="muted">
      "The thick strips are your key. The thin ones are when {baby.called} really looked."
    </small>
  }
  if report.rows.size > rows_per_page { <data_table.Footer table={@table}/> }
}

view Looks(report: Report, row: Row, span: Int) {
  trial = report.visit.session.trials[row.trial - 1]
  gaze = trial.gaze

  <div class="looks part-{row.part.name}" class.novel={row.part is :tested and row.role == :novel}>
    <LookStrip looks={gaze.looks} elapsed={gaze.elapsed} span={span}/>
    if report.visit.script_for(trial) is some(script) {
      <LookStrip class="real" looks={script.looks_until(gaze.elapsed)} elapsed={0} span={span}/>
    }
  </div>
}

view UsedAs(row: Row) {
  if row.part is :excluded {
    <div class="warning">"Excluded: {row.reason}"</div>
  } else {
    <div>{row.part.label}</div>
  }
  if not row.break_after.is_empty() {
    <small class="muted">"Then a break. {row.break_after}."</small>
  }
}
