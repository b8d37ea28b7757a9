import icons { Icon }
import router
import site
import widgets/dialog
import ./state/runner
import ./views/home { Home }
import ./views/baby_screen { BabyScreen }
import ./views/console { ObserverConsole }
import ./views/results { Results }
import ./views/study_page { StudyPage }

// Every screen is at one path and differs by its query, so any folder of any host can serve this.
const config = site.Config { base: "./" }

view Page() {
  if router.query("screen") is some(line) {
    <BabyScreen line={line}/>
  } else if runner.session is some(session) {
    <ObserverConsole session={session}/>
  } else {
    <Desk/>
  }
  <dialog.ConfirmDialog/>
}

// What the experimenter sees when no session is under way.
view Desk() {
  live place = router.query("view") else "run"

  <div class="shell">
    <header>
      <a class="brand" href="?view=run"><Icon name={icons.eye}/>"Second Look"</a>
      <nav>
        <a href="?view=run" aria-current={if @place == "run" { "page" }}>
          <Icon name={icons.baby}/>"Run"
        </a>
        <a href="?view=study" aria-current={if @place == "study" { "page" }}>
          <Icon name={icons.sliders_horizontal}/>"Study"
        </a>
      </nav>
    </header>
    <main class="flow">
      if router.query("session") is some(id) {
        <Results id={id}/>
      } else if @place == "study" {
        <StudyPage/>
      } else {
        <Home/>
      }
    </main>
  </div>
}
