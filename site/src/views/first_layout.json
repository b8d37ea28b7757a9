{"visit":{"id":"old","participant":"P07","started":"2027-03-01T09:00:00.000252Z","study_name":"My first study",
"pictures":{"familiar":{"drawn":"bullseye"},"novel":{"drawn":"checkers"}},
"session":{"criteria":{"look_away":2.0,"longest_trial":20.0,"first_look_wait":8.0,"least_looking":1.0,
"window":1,"percent":50,"baseline":"first","stride":"sliding","most_trials":14,"at_limit":"go_on",
"test_pairs":2,"exclusions_for_break":2,"most_breaks":2},"trials":[
{"number":1,"kind":"habituation","gaze":{"looks":[{"start":0,"end":8000}],"elapsed":10000},
"ending":"looked_away"},
{"number":2,"kind":"habituation","gaze":{"looks":[{"start":0,"end":1500}],"elapsed":1500},
"ending":"stopped","exclusion":{"mishap":"lost_screen"}},
{"number":3,"kind":"habituation","gaze":{"looks":[{"start":0,"end":2000}],"elapsed":4000},
"ending":"looked_away"},
{"number":4,"kind":{"test":0},"gaze":{"looks":[{"start":0,"end":5000}],"elapsed":7000},
"ending":"looked_away"}],
"breaks":[],"phase":{"ended":"ended_early"}},"is_novel_first":true},"saved_by":"an earlier page"}
