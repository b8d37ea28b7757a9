import icons { Icon }
import router
import site
import widgets/dialog
import widgets/toasts
import ./state/line { BrowserLine, Line }
import ./views/sessions { Sessions, Unfinished }
import ./state/runner
import ./state/samples
import ./state/setup
import ./state/visit_store
import ./views/home { Home }
import ./views/baby_screen { BabyScreen }
import ./views/console { ObserverConsole }
import ./views/results { Results }
import ./views/sample_page { SamplePage }
import ./views/study_page { StudyPage }

// Every screen is at one path and differs by its query, so any folder of any host can serve this.
const config = site.Config { base: "./" }

with Line = BrowserLine {}

// A session is never deleted without asking.
claim before visit_store.delete(_) { dialog.confirm returned true }

// Nor is a sample closed, or a baby put back.
claim before samples.close(_) { dialog.confirm returned true }
claim before samples.put_back(_, _, _, _) { dialog.confirm returned true }

view Page() {
  if router.query("screen") is some(line) {
    <BabyScreen line={line}/>
  } else if runner.session is some(session) {
    <ObserverConsole session={session}/>
  } else {
    <Desk/>
  }
  <dialog.ConfirmDialog/>
  <toasts.ToastList/>
}

table Section | label: Str {
  run         | "Run"
  study       | "Study"
  sessions    | "Sessions"
}

// What the experimenter sees when no session is under way.
view Desk() {
  live section = if router.query("session") is none and router.query("sample") is none {
    Section.from_name(router.query("view") else "") else Section.run
  } else {
    Section.sessions
  }

  <div class="shell">
    <header>
      <a class="brand" href="?view=run"><Icon name={icons.eye}/>"Second Look"</a>
      <nav>
        <Link to={:run} from={@section}><Icon name={icons.baby}/></Link>
        <Link to={:study} from={@section}><Icon name={icons.sliders_horizontal}/></Link>
        <Link to={:sessions} from={@section}><Icon name={icons.chart_column}/></Link>
      </nav>
    </header>
    <main class="flow">
      <Unfinished/>
      if setup.is_unreadable {
        <p class="alert danger unreadable">
          "Your saved study couldn't be read, so this is the default one. Check it under Study."
        </p>
      }
      if samples.unreadable_count > 0 {
        <p class="alert danger">
          "{samples.unreadable_count.with_noun("saved sample", "saved samples")} couldn't be read, "
          if samples.unreadable_count == 1 { "and stays sealed." } else { "and stay sealed." }
        </p>
      }
      match @section {
        :run => <Home/>
        :study => <StudyPage/>
        :sessions => if router.query("session") is some(id) {
          <Results id={id}/>
        } else if router.query("sample") is some(number) {
          <SamplePage number={number}/>
        } else {
          <Sessions/>
        }
      }
    </main>
  </div>
}

view Link(to: Section, from: Section, children: view()) {
  <a href="?view={to.name}" aria-current={if to == from { "page" }}>
    children() {to.label}
  </a>
}
