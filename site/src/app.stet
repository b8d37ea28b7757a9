import router
import widgets/dialog
import ./rules/study { Study }
import ./state/runner
import ./views/baby_screen { BabyScreen }
import ./views/results { Results }
import ./views/console { ObserverConsole }

view Page() {
  if router.query("screen") is some(line) {
    <BabyScreen line={line}/>
  } else if runner.session is some(session) {
    <ObserverConsole session={session}/>
  } else if router.query("session") is some(id) {
    <main class="flow"><Results id={id}/></main>
  } else {
    <main class="flow">
      <h1>"Second Look"</h1>
      <button on.click={runner.start("P01", Study {})}>"Start session"</button>
      <button on.click={runner.start("Ada", Study {}, baby: :ada)}>"Practice with Ada"</button>
    </main>
  }
  <dialog.ConfirmDialog/>
}
