stet 56 sha384:658c0ceddce032c2ec93ad0d6c2df790ca35b82e3f3ce2910de0543e517042ed50e513aa28f6096ac7d51be6bb79e9c1

// The sites that the page may load from or send to. It checks each address against this as it runs (stet doc NEEDS, Pages).
limits site
  may connect to self

  // The observer's view can't ask which picture is showing, or for a baby's condition.
  only site/src/state/runner may use site/src/rules/visit.Visit.cue
  only site/src/state/screen_link may use site/src/state/runner.cue
  only site/src/rules/report may use site/src/rules/visit.Visit.unblind
  only site/src/rules/report, site/src/rules/sample may use site/src/rules/visit.Visit.condition
  only site/src/state/runner may use site/src/state/samples.draw_place

  // No view can get hold of a visit that's unfinished or sealed, from the archive or from storage.
  only site/src/state/runner may use site/src/state/handover.take_over
  only site/src/state/archive, site/src/state/handover, site/src/state/samples may use site/src/state/visit_store.stet
  only site/src/state/gallery, site/src/state/samples, site/src/state/screen_link, site/src/state/setup, site/src/state/visit_store may use Storage

  // If one were ever handed to it, it couldn't encode it, report on a copy or compare it with a guess.
  only site/src/state/, site/src/views/baby_screen may use json.encode
  only site/src/state/archive, site/src/rules/rehearsal may use site/src/rules/report.report_on
  only site/src/state/runner, site/src/rules/rehearsal may use site/src/rules/visit.Visit.new
  only site/src/state/runner may use site/src/rules/visit.Visit.in_sample

  // Nor can it listen in on the line to the baby's screen, or draw that screen itself.
  only site/src/state/line may use Messages
  only site/src/state/screen_link, site/src/views/baby_screen may use site/src/state/line.Line
  only site/src/app may use site/src/views/baby_screen.BabyScreen

ui site/
