// The study's criteria. Each one is saved as soon as it has been entered.
import browser
import fields
import ../rules/criteria { Criteria, Seconds, Tenths }
import ../state/setup { change }

// Why each field's last entry was refused, by its label. An entry can be refused just as Study is
// left, so these outlast the form.
var refusals = Map<Text, Text>()

pub view CriteriaForm(criteria: Criteria) {
  <div class="card-grid">
    <TrialCriteria criteria={criteria}/>
    <SwitchCriteria criteria={criteria}/>
    // The criteria that can clash are on both sides of this, so it's near whichever was changed.
    if criteria.conflict() is some(conflict) {
      <p class="alert danger problem" role="alert">{conflict}</p>
    }
    <BreakCriteria criteria={criteria}/>
    <LengthCriteria criteria={criteria}/>
  </div>
}

view TrialCriteria(criteria: Criteria) {
  <Group title="When a trial ends">
    <SecondsSetting
      label="Look away"
      hint="A briefer glance doesn't end the trial, and isn't counted as looking."
      seconds={criteria.look_away}
      on.enter={change(it => it.criteria.look_away = value)}
    />
    <SecondsSetting
      label="Longest trial"
      hint="The trial ends now, even if the baby is looking."
      seconds={criteria.longest_trial}
      on.enter={change(it => it.criteria.longest_trial = value)}
    />
    <SecondsSetting
      label="Wait for a first look"
      hint="With no look by now, the trial ends and is excluded."
      seconds={criteria.first_look_wait}
      on.enter={change(it => it.criteria.first_look_wait = value)}
    />
    <SecondsSetting
      label="Least looking"
      hint="A trial with less than this in all is excluded."
      seconds={criteria.least_looking}
      on.enter={change(it => it.criteria.least_looking = value)}
    />
  </Group>
}

view SwitchCriteria(criteria: Criteria) {
  <Group title="When looking has fallen enough">
    <WholeSetting
      label="Target"
      hint="Recent looking has to fall to this share of the baseline, or below."
      unit="%"
      number={criteria.percent}
      on.enter={change(it => it.criteria.percent = value)}
    />
    <WholeSetting
      label="Window"
      hint="The baseline has this many trials, and so has recent looking."
      unit="trials"
      number={criteria.window}
      on.enter={change(it => it.criteria.window = value)}
    />
    <Setting label="Baseline" hint="Only later trials are ever compared with it.">
      <select
        aria-label="Baseline"
        value={criteria.baseline}
        on.change={change(it => it.criteria.baseline = value)}
      >
        <option value="first">"First window"</option>
        <option value="longest">"Longest window"</option>
      </select>
    </Setting>
    <Setting label="Compare" hint="Slide the window at each trial, or wait for a whole new block.">
      <select
        aria-label="Compare"
        value={criteria.stride}
        on.change={change(it => it.criteria.stride = value)}
      >
        <option value="sliding">"At every trial"</option>
        <option value="blocks">"In blocks"</option>
      </select>
    </Setting>
  </Group>
}

view BreakCriteria(criteria: Criteria) {
  <Group title="When to call a break">
    <WholeSetting
      label="Exclusions in a row"
      hint="This many call a break, as does one fussy trial. The page's own faults don't count."
      unit="trials"
      number={criteria.exclusions_for_break}
      on.enter={change(it => it.criteria.exclusions_for_break = value)}
    />
    <WholeSetting
      label="Most breaks"
      hint="If another is needed, the session stops. Breaks that you choose to take are free."
      unit="breaks"
      number={criteria.most_breaks}
      on.enter={change(it => it.criteria.most_breaks = value)}
    />
  </Group>
}

view LengthCriteria(criteria: Criteria) {
  <Group title="How long a session runs">
    <WholeSetting
      label="Most habituation trials"
      hint="Excluded trials don't count toward this."
      unit="trials"
      number={criteria.most_trials}
      on.enter={change(it => it.criteria.most_trials = value)}
    />
    <Setting label="At that limit" hint="Either way, the baby is reported as not habituated.">
      <select
        aria-label="At that limit"
        value={criteria.at_limit}
        on.change={change(it => it.criteria.at_limit = value)}
      >
        <option value="go_on">"Test anyway"</option>
        <option value="stop">"Stop"</option>
      </select>
    </Setting>
    <WholeSetting
      label="Test pairs"
      hint="The two pictures take turns. A secret draw picks the first."
      unit="pairs"
      number={criteria.test_pairs}
      on.enter={change(it => it.criteria.test_pairs = value)}
    />
  </Group>
}

view Group(title: Str, children: view()) {
  <div class="card" role="group" aria-label={title}><h2>{title}</h2>children()</div>
}

view Setting(label: Str, hint: Str, unit: Str = "", children: view()) {
  <label class="setting">
    <span>{label} <small class="muted">{hint}</small></span>
    if unit.is_empty() {
      children()
    } else {
      <span class="input">children() <span class="muted">{unit}</span></span>
    }
    if @refusals.get(label) is some(refusal) {
      <small class="danger refusal" role="alert">"Left as it was. {refusal}"</small>
    }
  </label>
}

view SecondsSetting(label: Str, hint: Str, seconds: Seconds, on.enter: Seconds) {
  live saved = Tenths.units(seconds.units)
  var typed: Tenths? = @saved
  live draft = draft_of(@typed, @saved, on.reset: @typed = @saved, on.enter: enter(value))

  fn enter(entry: Tenths?) {
    new = entry else return refuse(label, "Enter a number, with at most one decimal place.")
    entered = in_range<Seconds>(label, "{new}") else return
    accept(label)
    on.enter(entered)
  }

  <Setting label={label} hint={hint} unit="seconds">
    <input
      aria-label={label}
      inputmode="decimal"
      value={edit @typed}
      on.input={if @typed == @saved { accept(label) }}
      on.change={@draft.enter()}
    />
  </Setting>
}

view WholeSetting<T: Shown + Plain + fields.Fields>(
  label: Str,
  hint: Str,
  unit: Str,
  number: T,
  on.enter: T,
) {
  live saved = "{number}".to_int() else panic("the setting is a whole number")
  var typed: Int? = @saved
  live draft = draft_of(@typed, @saved, on.reset: @typed = @saved, on.enter: enter(value))

  fn enter(entry: Int?) {
    new = entry else return refuse(label, "Enter a whole number.")
    entered = in_range<T>(label, "{new}") else return
    accept(label)
    on.enter(entered)
  }

  <Setting label={label} hint={hint} unit={unit}>
    <input
      aria-label={label}
      inputmode="numeric"
      value={edit @typed}
      on.input={if @typed == @saved { accept(label) }}
      on.change={@draft.enter()}
    />
  </Setting>
}

// Keeps what's typed in a field in step with what's saved. A field gets no `on.change` if the
// person goes back, reloads or closes the tab while they're in it, so this takes the entry then
// too.
helper draft_of<T: Plain + Equal>(typed: T?, saved: T, on.reset, on.enter: T?) {
  pub fn enter() {
    if typed == saved { return }
    on.enter(typed)
    on.reset()
  }

  task follow_saved {
    restart on saved

    on.reset()
  }

  task enter_on_leaving {
    if window.supports("navigation") { window.navigation.on_navigate(_ => enter()) }
    loop {
      await Window.wait_for(["pagehide"])
      enter()
    }
  }
}

fn refuse(label: Str, problem: Str) { @refusals[label] = problem }

// Typing the saved value again is a good entry too, though the field gets no `on.change` for it.
fn accept(label: Str) { _ = @refusals.swap_remove(label) }

data Entry<T> { number: T }

Entry<T: fields.Fields> is fields.Fields

// Gives the number if it's in T's range, and otherwise shows the message that T has. The fields
// take any number and ask this, since a field that's outside a form only says that an entry isn't
// valid.
fn in_range<T: fields.Fields + Owned>(label: Str, number: Text) -> T? {
  var typed = Map<Text, Text>()
  typed["number"] = number
  for field in fields.inspect<Entry<T>>(typed) {
    if field.problem is some(problem) { refuse(label, "{problem}") }
  }

  fields.read<Entry<T>>(typed)?.number
}
