// A bar for each trial's looking time, and a line for the target.
import ../rules/progress { Part, parts, target_seconds }
import ../rules/session { Session }
import ../rules/study { Role }
import ../rules/wording { in_seconds, tenths }

data Bar { key number: Int, seconds: F64, label: Text, part: Part, is_novel: Bool }

// An excluded bar is hatched, but this one has no height to show that.
fn Bar.is_crossed_out(self) -> Bool { @part is :excluded and @label == tenths(0) }

// Empty places are drawn up to this many, so that the first bars don't change width.
const least_places = 10

// Without `roles`, every test trial looks the same.
pub view Chart(session: Session, roles: [Role] = []) {
  live bars = bars_of(session, roles)
  live tallest = max(1.0, @bars.map(bar => bar.seconds).max() else 0.0)
  live target_height = target_seconds(session).map(target => 100.0 * target / @tallest)
  live places = if session.outcome() is none { max(least_places, @bars.size) } else { @bars.size }

  <figure class="chart">
    <div class="scroller">
      <div class="plot" style.--target="{@target_height else 0.0}%">
        for bar in @bars {
          height = 100.0 * bar.seconds / @tallest
          <div
            class="place"
            role="img"
            aria-label="Trial {bar.number}, {bar.part.label}, {bar.label} s"
            style.--bar="{height}%"
          >
            <div
              class="bar part-{bar.part.name}"
              class.novel={bar.is_novel}
              style.height="{height}%"
            >
              if bar.is_crossed_out() {
                <span class="value cross warning">"×"</span>
              } else {
                <span class="value">{bar.label}</span>
              }
            </div>
            <span class="tick">{bar.number}</span>
          </div>
        }
        for number in @bars.size + 1..=@places {
          <div class="place" aria-hidden="true"><span class="tick">{number}</span></div>
        }
        if @target_height is some(height) {
          <div class="target" style.bottom="{height}%"></div>
        }
      </div>
    </div>
    <Legend is_blind={roles.is_empty()} has_cross={@bars.any(bar => bar.is_crossed_out())}/>
  </figure>
}

fn bars_of(session: Session, roles: [Role]) -> List<Bar> {
  used_as = parts(session)
  List.filled_by(used_as.size, i => Bar {
    number: i + 1,
    seconds: in_seconds(session.trials[i].gaze.looking_time()),
    label: tenths(session.trials[i].gaze.looking_time()),
    part: used_as[i],
    is_novel: used_as[i] is :tested and roles.get(i) == :novel,
  })
}

view Legend(is_blind: Bool, has_cross: Bool) {
  <figcaption>
    <span class="axes">"Seconds of looking, by trial"</span>
    for part in Part.all if part is not :tested {
      <span><i class="part-{part.name}"></i>{part.label}</span>
    }
    if has_cross {
      <span><span class="cross warning">"×"</span>"Excluded, at 0.0 s"</span>
    }
    <span>
      <i class="part-tested"></i>if is_blind { "Test" } else { "Familiar test" }
    </span>
    if not is_blind { <span><i class="novel"></i>"New test"</span> }
    <span><i class="dashes"></i>"Target"</span>
  </figcaption>
}
