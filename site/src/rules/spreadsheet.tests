import ./playing { run_trial }
import ./report { report_on }
import ./study { Study }
import ./visit { Visit }

test "each cell is under its own heading, and a name can't run as a formula" {
  study = Study { name: "Shapes, again", criteria: Criteria { window: 1 } }
  started = Moment.checked_from_ms(0) else panic("that's a moment")
  var visit = Visit("id", "=P1", started, study, true)
  visit.go_on()
  visit.session.start_clocks()
  for (time, is_looking) in [(3000, true), (700, false), (1250, true), (2000, false)] {
    visit.session.pass(time, is_looking)
  }

  for looking in [2000, 0] { run_trial(edit visit.session, looking) }
  expect report_on(visit) is none
  visit.session.end()
  report = report_on(visit) else panic("the session has ended")

  lines = csv.rows(to_csv([report]), ',').map(cells => cells.join(","))
  before = "Shapes, again,'=P1,1970-01-01T00:00:00.000Z,false,ended_early,true"
  after = "2.0,20.0,8.0,1.0,1,50,first,sliding,14,go_on,2,2,2"
  expect lines[0].starts_with(
    "study,participant,started,practice,outcome,habituated,trial,stage,picture,role,looking_s,length_s,looks_s,ended_by,used_as,exclusion_reason,break_after,criteria_look_away,"
  )
  expect lines[1]
    == "{before},1,Habituation,Bullseye,familiar,4.250,6.950,0.000 to 3.000; 3.700 to 4.950,Looked away,baseline,,,{after}"
  expect lines[3]
    == "{before},3,Test 1,Checkers,novel,0.000,8.000,,No look,excluded,Never looked,,{after}"
}
