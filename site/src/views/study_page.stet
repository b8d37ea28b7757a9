// Where the experimenter sets up the study.
import icons { Icon }
import uploads
import ../state/gallery
import ../rules/study { Drawing, Picture, Role }
import ../state/samples
import ../state/setup
import ./criteria_form { CriteriaForm }
import ./picture { PictureView }
import ./sample_form { SampleForm }

pub view StudyPage() {
  <header>
    <hgroup>
      <h1>"Study"</h1>
      if not setup.is_fixed {
        <p>"Changes are saved as you make them, and apply from the next session."</p>
      }
    </hgroup>
    <label>
      "Study name"
      <input
        value={setup.study.name}
        disabled={setup.is_fixed}
        on.input={setup.change(it => it.name = copy value)}
      />
    </label>
  </header>
  if samples.open is some(sample) {
    <p class="alert fixed" role="status">
      <span>
        <a href="?sample={sample.number}">"Sample {sample.number}"</a>
        " is open, so the study can't change until you close it."
        if sample.swaps_pictures { " The pictures are swapped for half of its babies." }
      </span>
    </p>
  } else {
    <SampleForm/>
  }
  if setup.study.pictures.conflict() is some(problem) {
    <p class="alert danger problem" role="alert">{problem}</p>
  }
  <div class="card-grid">
    for role in Role.all { <PicturePicker role={role}/> }
  </div>
  if not gallery.unused.is_empty() {
    <p>
      <button class="link" on.click={gallery.remove_unused()}>
        "Remove {gallery.unused.size.with_noun("unused picture", "unused pictures")}"
      </button>
    </p>
  }

  // The key drops an entry that was still being typed as a sample opened.
  <fieldset class="criteria-form" disabled={setup.is_fixed}>
    <CriteriaForm key={setup.is_fixed} criteria={setup.study.criteria}/>
  </fieldset>
}

view PicturePicker(role: Role) {
  live chosen = setup.study.pictures.with_role(role)
  live choices = Drawing.all.map(drawing => Picture.drawn(drawing)) + gallery.pictures

  <div class="card stack picker">
    <div class="row">
      <h2>"{role.label} picture"</h2><span class="muted chosen">{@chosen.label()}</span>
    </div>
    <div class="choices">
      for i, picture in @choices key i {
        <button
          class="plain"
          aria-label="{role.label}: {picture.label()}"
          aria-pressed={picture == @chosen}
          disabled={setup.is_fixed}
          on.click={gallery.choose(role, picture)}
        >
          <PictureView picture={picture}/>
        </button>
      }
      <uploads.FileButton
        class="plain add"
        aria-label="{role.label}: add your own"
        accept="image/png,image/jpeg,image/gif,image/webp"
        multiple={false}
        on.files={for file in value { gallery.add(file, role) }}
      >
        <Icon name={icons.image_plus}/>
        <small class="wide-only">"Yours"</small>
      </uploads.FileButton>
    </div>
    if gallery.refusals.get(role) is some(refusal) {
      <small class="danger refusal" role="alert">{refusal}</small>
    }
  </div>
}
