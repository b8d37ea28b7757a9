// The saved sessions.
import fields
import icons { Icon }
import locale
import extra/data_table { DataTable, column }
import widgets/dialog
import ../rules/report { Report }
import ../rules/wording { percentage, sealed }
import ../state/archive
import ../state/runner
import ../state/samples
import ./downloads { download_trials }

data Listing {
  id: Text,
  participant: Text,
  study: Text,
  started: Moment,
  outcome: Text,
  habituated: Int?,
  novelty: F64?,
  is_sealed: Bool,
}

Listing is fields.Fields

const columns = [
  column("participant", "Participant"),
  column("study", "Study", filter: true),
  column("started", "Started"),
  column("outcome", "Outcome"),
  column("habituated", "Trials to habituate"),
  column("novelty", "Share for new"),
  data_table.actions_column("Delete"),
]

fn listing(report: Report) -> Listing {
  visit = report.visit
  outcome = visit.session.outcome()?.label else ""
  is_excluded_by_hand = samples.find(visit.sample)?.is_excluded_by_hand(visit) == true
  Listing {
    id: visit.id,
    participant: visit.participant,
    study: visit.study_name,
    started: visit.started,
    outcome: if is_excluded_by_hand { "{outcome}, excluded" } else { outcome },
    habituated: report.trials_to_habituate(),
    novelty: report.novelty_preference(),
    is_sealed: report.is_sealed(),
  }
}

pub view Sessions() {
  live table =
    data_table.table(archive.reports.map(listing), row => row.id, columns, default_sort: "-started")
  live real = archive.reports.filter(report => report.visit.baby() is none)

  <header>
    <hgroup>
      <h1>"Sessions"</h1><p>"These are only in this browser, so download what you need to keep."</p>
    </hgroup>
    <button class="primary" disabled={@real.is_empty()} on.click={download_trials(@real, "All")}>
      <Icon name={icons.download}/>
      "Download all but practice"
    </button>
  </header>
  if archive.unreadable_count > 0 {
    <p class="alert danger">
      "{archive.unreadable_count.with_noun("saved session", "saved sessions")} couldn't be read."
    </p>
  }
  if not samples.all.is_empty() and not archive.is_loading { <SampleList/> }
  <DataTable
    table={@table}
    label="Sessions"
    empty="No session has ended yet. Try a practice, under Run."
  >
    view cell(row, field) {
      match field {
        "participant" => <a href="?session={row.id}">{row.participant}</a>
        "started" => "{locale.date_time(row.started)}"
        "habituated" if row.habituated is none => "Didn't"
        "novelty" if row.is_sealed => <span class="muted">{sealed}</span>
        "novelty" => "{row.novelty.map(percentage) else "–"}"
        "actions" => <button
          class="ghost icon small"
          aria-label="Delete {row.participant}"
          on.click={ask_to_delete(row)}
        >
          <Icon name={icons.trash_2}/>
        </button>
        else => "{@table.cell_text(row, field)}"
      }
    }
  </DataTable>
}

view SampleList() {
  <div class="card samples">
    <h2>"Samples"</h2>
    <ul class="list">
      for sample in samples.all.reversed() key sample.number {
        <li>
          <div>
            <a href="?sample={sample.number}">"Sample {sample.number}"</a>
            <small>{sample.study.name}</small>
          </div>
          {samples.roster(sample).summary()}
        </li>
      }
    </ul>
  </div>
}

action ask_to_delete(row: Listing) {
  skip if running

  detail = "Its trials can't be brought back."
  if await dialog.confirm(
    "Delete {row.participant}'s session?",
    detail: detail,
    accept: "Delete it",
    is_destructive: true,
  ) {
    await samples.delete_session(row.id)
  }
}

// Offers to go on with each session that was left, as by a reload, or that another tab is running.
pub view Unfinished() {
  for visit in archive.unfinished key visit.id {
    <div class="alert warning row unfinished">
      <span>
        "The session with {visit.participant} hasn't ended. It began {locale.date_time(visit.started)}."
      </span>
      <button
        class="small end"
        aria-label="Continue {visit.participant}"
        on.click={runner.resume(visit.id)}
      >
        "Continue here"
      </button>
    </div>
  }
}
