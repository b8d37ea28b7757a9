// Where a sample is opened, under Study.
import ../rules/sample { SampleSize }
import ../state/archive
import ../state/samples
import ../state/setup

pub view SampleForm() {
  var typed: Int? = 16
  var swaps_pictures = true
  var is_refused = false
  live can_be_run = setup.study.problem() is none

  fn open() {
    size = @typed.map(number => SampleSize.of(number)) else none
    @is_refused = size is none
    if size is some(babies) { samples.open_new(babies, @swaps_pictures) }
  }

  <form class="card sample-form" novalidate on.submit={open()}>
    <hgroup>
      <h2>"Run a whole sample"</h2>
      <p>
        "Its babies are balanced over the conditions, which stay sealed until you close it. "
        "Set up the study first, since it can't change meanwhile."
      </p>
    </hgroup>
    <div class="row">
      <label class="size">
        "Babies"
        <input
          aria-label="Babies"
          inputmode="numeric"
          value={edit @typed}
          aria-invalid={@is_refused}
          on.input={@is_refused = false}
        />
        if @is_refused {
          <small class="danger" role="alert">"Enter 4 to 96 babies, in multiples of 4."</small>
        }
      </label>
      <label>
        <input type="checkbox" checked={edit @swaps_pictures}/>
        "Swap the pictures for half of them"
      </label>
      <button class="primary end" disabled={not @can_be_run or archive.is_loading}>
        "Open a sample"
      </button>
    </div>
    if not @can_be_run {
      <small class="muted">"The study can't be run as it is, so no sample can be opened."</small>
    }
  </form>
}
