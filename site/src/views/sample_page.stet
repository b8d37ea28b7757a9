// One sample's babies, and where it's closed.
import fields
import icons { Icon }
import locale
import extra/data_table { DataTable, column }
import widgets/dialog
import ../rules/roster { Member, Roster }
import ../rules/sample { Sample, read_reason }
import ../rules/wording { sealed, share_label }
import ../state/archive
import ../state/samples
import ./downloads { download_babies, download_trials }
import ./may_be_missing { MayBeMissing }
import ./sample_result { SampleResults }

pub view SamplePage(number: Text) {
  if archive.is_loading { return }
  if samples.all.first_where(sample => "{sample.number}" == number) is some(sample) {
    <FullSample key={number} roster={samples.roster(sample)}/>
  } else {
    <p class="empty">"This browser has no such sample."</p>
  }
}

view FullSample(roster: Roster) {
  sample = roster.sample
  name = "Sample {sample.number}"

  <header>
    <hgroup>
      <h1>{name}</h1>
      <p class="about">"{sample.study.name} · {roster.summary()}"</p>
    </hgroup>
    <div class="row">
      <button on.click={download_trials(roster.members.map(it => it.report), name)}>
        <Icon name={icons.download}/>
        "Download trials"
      </button>
      <button class="primary" on.click={download_babies(roster, name)}>
        <Icon name={icons.download}/>
        "Download babies"
      </button>
    </div>
  </header>
  <MayBeMissing sample={sample}/>
  if sample.is_closed { <SampleResults roster={roster}/> } else { <Closing roster={roster}/> }
  <h2>"Babies"</h2>
  <Babies roster={roster}/>
}

view Closing(roster: Roster) {
  action ask_to_close() {
    skip if running

    number = roster.sample.number
    free = roster.free_count().with_noun("place is", "places are")
    if await dialog.confirm(
      "Close this sample for good?",
      detail: "{free} still free. Closing unseals its sessions, and no baby can be added or excluded afterwards.",
      accept: "Close it",
      is_destructive: true,
    ) {
      await samples.close(number)
    }
  }

  <div class="card stack closing">
    <div class="row">
      <h2>{sealed}</h2>
      <button class="end" disabled={not roster.unfinished.is_empty()} on.click={ask_to_close()}>
        "Close the sample"
      </button>
    </div>
    <p class="muted">
      "The babies' conditions and the result are sealed until you close the sample. "
      "Until then they're only in this browser, and no download has them."
    </p>
    if not roster.unfinished.is_empty() {
      <p class="warning" role="status">
        "It can't be closed while a session is unfinished: {roster.unfinished.join(", ")}."
      </p>
    }
  </div>
}

data Listing {
  id: Text,
  participant: Text,
  started: Moment,
  status: Text,
  is_kept: Bool,
  typed_reason: Text?,
  habituated: Int?,
  familiar: Text?,
  first_test: Text?,
  novelty: F64?,
}

Listing is fields.Fields

const columns = [
  column("participant", "Participant"),
  column("started", "Started"),
  column("status", "Status", cell_class: "wrap"),
  column("habituated", "Trials to habituate"),
  column("familiar", "Familiar picture"),
  column("first_test", "First test"),
  column("novelty", "Share for new"),
]

fn listing(sample: Sample, member: Member) -> Listing {
  report = member.report
  Listing {
    id: report.visit.id,
    participant: report.visit.participant,
    started: report.visit.started,
    status: member.status(),
    is_kept: member.exclusion is none,
    typed_reason: if sample.is_excluded_by_hand(report.visit) { member.exclusion } else { none },
    habituated: report.trials_to_habituate(),
    familiar: report.picture(:familiar)?.label(),
    first_test: report.condition.map(it => Text(it.first_test().label)),
    novelty: report.novelty_preference(),
  }
}

view Babies(roster: Roster) {
  var excluding: Listing? = none
  live is_open = not roster.sample.is_closed
  live rows = roster.members.map(member => listing(roster.sample, member))
  live table = data_table.table(@rows, row => row.id, columns, default_sort: "started")

  <DataTable table={@table} label="Babies" empty="No session of this sample has ended.">
    view cell(row, field) {
      match field {
        "participant" => <a href="?session={row.id}">{row.participant}</a>
        "started" => "{locale.date_time(row.started)}"
        "status" => {
          <span class.warning={not row.is_kept}>{row.status}</span>
          if @is_open and row.is_kept {
            <button
              class="link exclude"
              aria-label="Exclude {row.participant}"
              on.click={@excluding = row}
            >
              "Exclude"
            </button>
          } else if @is_open and row.typed_reason is some(reason) {
            <button
              class="link put-back"
              aria-label="Put back {row.participant}"
              on.click={ask_to_put_back(roster.sample.number, row, reason)}
            >
              "Put back"
            </button>
          }
        }
        "habituated" if row.habituated is none => "Didn't"
        "familiar" | "first_test" | "novelty" if @is_open => <span class="muted">{sealed}</span>
        "novelty" => "{share_label(row.novelty)}"
        else => "{@table.cell_text(row, field)}"
      }
    }
  </DataTable>
  if @rows.any(row => not row.is_kept and (not @is_open or row.typed_reason is none)) {
    <p class="muted final">
      if @is_open {
        "An exclusion by the session's own outcome can't be taken back."
      } else {
        "The sample is closed, so its exclusions can't be taken back."
      }
    </p>
  }
  if @excluding is some(row) { <Excluding row={row} on.close={@excluding = none}/> }
}

// Whether there's still a place is only told after a yes. Shown on every row, it would tell the
// observer which babies share a condition.
action ask_to_put_back(number: Int, row: Listing, reason: Text) {
  // The last baby may still be being put back, and a press meanwhile mustn't be lost.
  overlap if running

  if await dialog.confirm(
    "Put back {row.participant}?",
    detail: "You excluded them as “{reason}”. They'll be kept again, and that reason will be gone.",
    accept: "Put them back",
  ) {
    await samples.put_back(number, row.id, row.participant, reason)
  }
}

view Excluding(row: Listing, on.close) {
  var typed = ""
  var is_refused = false

  fn exclude() {
    reason = read_reason(@typed) else {
      @is_refused = true
      return
    }

    await samples.exclude(row.id, reason)
    await on.close()
  }

  <dialog.AlertDialog aria-label="Exclude a baby" on.close={on.close()}>
    <form class="excluding" on.submit={await exclude()}>
      <h2>"Exclude {row.participant}?"</h2>
      <p>
        "This frees the baby's place, and leaves them out of the sample's result. "
        "You can put them back while the sample is open, unless another baby has taken the place."
      </p>
      <label>
        "Reason"
        <input
          aria-label="Reason"
          autofocus
          value={edit @typed}
          aria-invalid={@is_refused}
          on.input={@is_refused = false}
        />
        if @is_refused { <small class="danger" role="alert">"Enter a reason."</small> }
      </label>
      <footer>
        <button type="button" on.click={on.close()}>"Cancel"</button>
        <button class="danger">"Exclude them"</button>
      </footer>
    </form>
  </dialog.AlertDialog>
}
