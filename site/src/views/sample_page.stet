// One sample's babies, and where it's closed.
import browser
import fields
import icons { Icon }
import locale
import extra/data_table { DataTable, column }
import widgets/dialog
import ../rules/roster { Member, Roster }
import ../rules/sample { read_reason }
import ../rules/spreadsheet { babies_to_csv }
import ../rules/wording { sealed, share_label }
import ../state/archive
import ../state/samples
import ./results { download }
import ./sample_result { SampleResults }

pub view SamplePage(number: Text) {
  if archive.is_loading { return }
  if samples.all.first_where(sample => "{sample.number}" == number) is some(sample) {
    <FullSample key={number} roster={samples.roster(sample)}/>
  } else {
    <p class="empty">"This browser has no such sample."</p>
  }
}

view FullSample(roster: Roster) {
  sample = roster.sample
  name = "Sample {sample.number}"

  <header>
    <hgroup>
      <h1>{name}</h1>
      <p class="about">"{sample.study.name} · {roster.summary()}"</p>
    </hgroup>
    <div class="row">
      <button on.click={download(roster.members.map(it => it.report), "{name} trials")}>
        <Icon name={icons.download}/>
        "Download trials"
      </button>
      <button
        class="primary"
        on.click={Files.download(File([babies_to_csv(roster)], "{name} babies.csv"))}
      >
        <Icon name={icons.download}/>
        "Download babies"
      </button>
    </div>
  </header>
  if sample.is_closed { <SampleResults roster={roster}/> } else { <Closing roster={roster}/> }
  <h2>"Babies"</h2>
  <Babies roster={roster}/>
}

view Closing(roster: Roster) {
  action ask_to_close() {
    skip if running

    number = roster.sample.number
    free = roster.free_count().with_noun("place is", "places are")
    if await dialog.confirm(
      "Close this sample for good?",
      detail: "{free} still free. Closing unseals its sessions, and no baby can be added or excluded afterwards.",
      accept: "Close it",
      is_destructive: true,
    ) {
      await samples.close(number)
    }
  }

  <div class="card stack closing">
    <div class="row">
      <h2>{sealed}</h2>
      <button class="end" disabled={not roster.unfinished.is_empty()} on.click={ask_to_close()}>
        "Close the sample"
      </button>
    </div>
    <p class="muted">
      "The babies' conditions and the result are sealed until you close the sample. "
      "Until then they're only in this browser, and no download has them."
    </p>
    if not roster.unfinished.is_empty() {
      <p class="warning" role="status">
        "It can't be closed while a session is unfinished: {roster.unfinished.join(", ")}."
      </p>
    }
  </div>
}

data Listing {
  id: Text,
  participant: Text,
  started: Moment,
  status: Text,
  is_kept: Bool,
  habituated: Int?,
  familiar: Text?,
  first_test: Text?,
  novelty: F64?,
}

Listing is fields.Fields

const columns = [
  column("participant", "Participant"),
  column("started", "Started"),
  column("status", "Status", cell_class: "wrap"),
  column("habituated", "Trials to habituate"),
  column("familiar", "Familiar picture"),
  column("first_test", "First test"),
  column("novelty", "Share for new"),
]

fn listing(member: Member) -> Listing {
  report = member.report
  Listing {
    id: report.visit.id,
    participant: report.visit.participant,
    started: report.visit.started,
    status: member.status(),
    is_kept: member.exclusion is none,
    habituated: report.trials_to_habituate(),
    familiar: report.picture(:familiar)?.label(),
    first_test: report.condition.map(it => Text(it.first_test().label)),
    novelty: report.novelty_preference(),
  }
}

view Babies(roster: Roster) {
  var excluding: Listing? = none
  live is_open = not roster.sample.is_closed
  live table =
    data_table.table(roster.members.map(listing), row => row.id, columns, default_sort: "started")

  <DataTable table={@table} label="Babies" empty="No session of this sample has ended.">
    view cell(row, field) {
      match field {
        "participant" => <a href="?session={row.id}">{row.participant}</a>
        "started" => "{locale.date_time(row.started)}"
        "status" => {
          <span class.warning={not row.is_kept}>{row.status}</span>
          if @is_open and row.is_kept {
            <button
              class="link exclude"
              aria-label="Exclude {row.participant}"
              on.click={@excluding = row}
            >
              "Exclude"
            </button>
          }
        }
        "habituated" if row.habituated is none => "Didn't"
        "familiar" | "first_test" | "novelty" if @is_open => <span class="muted">{sealed}</span>
        "novelty" => "{share_label(row.novelty)}"
        else => "{@table.cell_text(row, field)}"
      }
    }
  </DataTable>
  if @excluding is some(row) { <Excluding row={row} on.close={@excluding = none}/> }
}

view Excluding(row: Listing, on.close) {
  var typed = ""
  var is_refused = false

  fn exclude() {
    reason = read_reason(@typed) else {
      @is_refused = true
      return
    }

    await samples.exclude(row.id, reason)
    await on.close()
  }

  <dialog.AlertDialog aria-label="Exclude a baby" on.close={on.close()}>
    <form class="excluding" on.submit={await exclude()}>
      <h2>"Exclude {row.participant} for good?"</h2>
      <p>"This frees the baby's place, and leaves them out of the sample's result."</p>
      <label>
        "Reason"
        <input
          aria-label="Reason"
          autofocus
          value={edit @typed}
          aria-invalid={@is_refused}
          on.input={@is_refused = false}
        />
        if @is_refused { <small class="danger" role="alert">"Enter a reason."</small> }
      </label>
      <footer>
        <button type="button" on.click={on.close()}>"Cancel"</button>
        <button class="danger">"Exclude for good"</button>
      </footer>
    </form>
  </dialog.AlertDialog>
}
