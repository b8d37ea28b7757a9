// The results of one visit.
import icons { Icon }
import locale
import ../rules/progress { describe_standing }
import ../rules/report { Report }
import ../rules/roster { member_of }
import ../rules/study { Role }
import ../rules/wording { criteria_summary, percentage, sealed, seconds }
import ../state/archive
import ../state/samples
import ./chart { Chart }
import ./downloads { download_trials }
import ./picture { PictureView }
import ./trial_table { TrialTable }

pub view Results(id: Text) {
  if archive.report(id) is some(report) {
    <FullReport report={report}/>
  } else if archive.unfinished.any(visit => visit.id == id) {
    <p class="empty">"This session hasn't ended, so its results are still sealed."</p>
  } else if not archive.is_loading {
    <p class="empty">"This browser has no such session."</p>
  }
}

view FullReport(report: Report) {
  visit = report.visit
  outcome = visit.session.outcome()?.label else ""

  <header>
    <hgroup>
      <h1>{visit.participant}</h1>
      <p class="about">"{visit.study_name} · {locale.date_time(visit.started)} · {outcome}"</p>
      if samples.find(visit.sample) is some(sample) {
        <p class="membership">
          <a href="?sample={sample.number}">"Sample {sample.number}"</a>
          " · {member_of(sample, report).status()}"
        </p>
      }
    </hgroup>
    <button class="primary" on.click={download_trials([report], visit.participant)}>
      <Icon name={icons.download}/>
      "Download CSV"
    </button>
  </header>
  <div class="card stack summary">
    <h2 class="finding">{report.finding()}</h2>
    <Figures report={report}/>
    if not report.rows.is_empty() {
      <Chart session={visit.session} roles={report.roles()}/>
      <p class="standing">{describe_standing(visit.session)}</p>
    }
  </div>
  <hgroup><h2>"Trials"</h2><p>{criteria_summary(visit.session.criteria)}</p></hgroup>
  <TrialTable report={report}/>
}

view Figures(report: Report) {
  unknown = if report.is_sealed() { sealed } else { "–" }

  <dl class="figures">
    for role in Role.all {
      <div class.with-picture={not report.is_sealed()}>
        <dt>
          if report.picture(role) is some(picture) {
            <span class="thumbnail"><PictureView picture={picture}/></span>
          }
          "{role.label}, test mean"
        </dt>
        <dd>{report.test_mean(role).map(seconds) else unknown}</dd>
      </div>
    }
    <div>
      <dt>"Share for the new picture"</dt>
      <dd>{report.novelty_preference().map(percentage) else unknown}</dd>
    </div>
    <div>
      <dt>"Trials excluded"</dt>
      <dd>"{report.rows.count(row => row.part is :excluded)} of {report.rows.size}"</dd>
    </div>
    if report.visit.agreement(report.visit.session.trials) is some(share) {
      <div><dt>"Your key matched the baby"</dt><dd>{percentage(share)}</dd></div>
    }
  </dl>
}
