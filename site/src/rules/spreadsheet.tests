import ./playing { completed_visit, habituating, run_trial, visit_in }
import ./report { report_on }
import ./roster { roster_of }
import ./sample { Sample }
import ./study { Study }
import ./visit { Visit }

test "each cell is under its own heading, and a name can't run as a formula" {
  study = Study { name: "Shapes, again", criteria: Criteria { window: 1 } }
  started = Moment.checked_from_ms(0) else panic("that's a moment")
  var visit = Visit("id", "=P1", started, study, true)
  visit.go_on()
  visit.session.start_clocks()
  for (time, is_looking) in [(3000, true), (700, false), (1250, true), (2000, false)] {
    visit.session.pass(time, is_looking)
  }

  for looking in [2000, 0] { run_trial(edit visit.session, looking) }
  expect report_on(visit) is none
  visit.session.end()
  report = report_on(visit) else panic("the session has ended")

  lines = csv.rows(to_csv([report]), ',').map(cells => cells.join(","))
  before = "Shapes, again,'=P1,1970-01-01T00:00:00.000Z,false,ended_early,true"
  after = "2.0,20.0,8.0,1.0,1,50,first,sliding,14,go_on,2,2,2"
  expect lines[0].starts_with(
    "study,participant,started,practice,outcome,habituated,trial,stage,picture,role,looking_s,length_s,looks_s,ended_by,used_as,exclusion_reason,break_after,criteria_look_away,"
  )
  expect lines[1]
    == "{before},1,Habituation,Bullseye,familiar,4.250,6.950,0.000 to 3.000; 3.700 to 4.950,Looked away,baseline,,,{after}"
  expect lines[3]
    == "{before},3,Test 1,Checkers,novel,0.000,8.000,,No look,excluded,Never looked,,{after}"
}

fn baby_lines(sample: Sample, visits: [Visit]) -> List<Text> {
  reports = visits.filter_map(visit => report_on(visit, samples: [sample]))
  csv.rows(babies_to_csv(roster_of(sample, reports, [])), ',').map(cells => cells.join(","))
}

test "each ended session of a sample has a row, whose sealed cells are empty until it's closed" {
  var sample = Sample(1, Study {}, 4, true)
  visits = [
    completed_visit("P01", :swapped_novel_first, habituating, novel: 2000, familiar: 1000),
    completed_visit("P02", :familiar_first, [4000; 14], novel: 2200, familiar: 1800),
    visit_in(1, "P03", :novel_first, :ended_early),
    visit_in(2, "P04", :novel_first, :ended_early),
  ]
  expect sample.exclude(visits[1], "=Born early")
  (study, at) = ("My first study", "1970-01-01T00:00:00.000Z")
  lines: List<Text> = [
    "study,participant,started,outcome,kept,reason,habituated,trials_to_habituate",
    "{study},P01,{at},completed,true,,true,6",
    "{study},P02,{at},completed,false,'=Born early,false,",
    "{study},P03,{at},ended_early,false,Ended early,false,",
  ]
  heading = "{lines[0]},familiar_picture,first_test,familiar_mean_s,new_mean_s,new_share_percent"
  expect baby_lines(sample, visits) == [heading] + lines[1..].map(line => "{line},,,,,")

  sample.close(visits)
  expect baby_lines(sample, visits) == [
    heading,
    "{lines[1]},Checkers,new,1.0000,2.0000,66.6667",
    "{lines[2]},Bullseye,familiar,1.8000,2.2000,55.0000",
    "{lines[3]},Bullseye,new,,,",
  ]
}
