// A closed sample's counts, figures and chart.
import ../rules/roster { Roster }
import ../rules/sample_result { Share, Tally, by_reason, result_of }
import ../rules/statistics { Estimate }
import ../rules/wording { share_label }

pub view SampleResults(roster: Roster) {
  result = result_of(roster) else return
  kept = result.shares.size.with_noun("kept baby", "kept babies")

  <div class="card stack result">
    <h2 class="finding">"{result.longer_at_new} of {kept} looked longer at the new picture."</h2>
    <div class="card-grid">
      <Figures title="All kept babies" estimate={result.overall}/>
      <Figures title="Those who habituated" estimate={result.habituated}/>
    </div>
    if result.overall.mean is some(mean) { <ShareChart shares={result.shares} mean={mean}/> }
  </div>
  <div class="card-grid">
    <Tallies title="Kept, by condition" tallies={result.by_condition}/>
    <Tallies title="Excluded, by reason" tallies={by_reason(roster)}/>
  </div>
}

view Figures(title: Str, estimate: Estimate) {
  interval = estimate.interval.map(it => "{share_label(it.low)} to {share_label(it.high)}")

  <div role="group" aria-label={title}>
    <h3>"{title} ({estimate.count})"</h3>
    <dl class="figures">
      <div><dt>"Mean share for new"</dt><dd>{share_label(estimate.mean)}</dd></div>
      <div>
        <dt>"Standard deviation"</dt>
        <dd>{estimate.deviation.map(it => it.to_fixed(1)) else "–"}</dd>
      </div>
      <div><dt>"95% confidence interval"</dt><dd>{interval else "–"}</dd></div>
    </dl>
  </div>
}

view Tallies(title: Str, tallies: [Tally]) {
  <div class="card" role="group" aria-label={title}>
    <h2>{title}</h2>
    <ul class="list">
      for tally in tallies key tally.label { <li><div>{tally.label}</div>"{tally.count}"</li> }
    </ul>
    if tallies.is_empty() { <p class="muted">"None."</p> }
  </div>
}

// Each baby has a column, in the order that they were run, so equal shares don't hide each other.
view ShareChart(shares: [Share], mean: F64) {
  <figure class="shares">
    <div class="plot">
      for mark in [0, 50, 100] { <span class="mark" style.bottom="{mark}%">"{mark}%"</span> }
      <div class="line half" role="img" aria-label="Line at 50%" style.bottom="50%"></div>
      <div
        class="line mean"
        role="img"
        aria-label="Mean, {share_label(mean)}"
        style.bottom="{mean}%"
      ></div>
      for i, share in shares key i {
        label = "{share.code}, {share_label(share.percent)}"
        <i
          class="dot"
          role="img"
          aria-label={label}
          title={label}
          style.left="{100.0 * (F64(i) + 0.5) / F64(shares.size)}%"
          style.bottom="{share.percent}%"
        ></i>
      }
    </div>
    <figcaption>
      <span class="axes">"Share for the new picture, in the order run"</span>
      <span><i class="dot"></i>"Kept baby"</span>
      <span><i class="mean"></i>"Mean"</span>
      <span><i class="half"></i>"50%, no preference"</span>
    </figcaption>
  </figure>
}
