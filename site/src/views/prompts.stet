// What the observer is told between trials.
import ../rules/habituation { has_habituated }
import ../rules/session { BreakCause, Outcome, Session }
import ../state/runner

pub data Prompt { title: Text, advice: Text, button: Text }

pub fn prompt_for(session: Session) -> Prompt {
  number = session.trials.size + 1
  match session.step() {
    :trial(:test(_)) if session.trials.last()?.kind == :habituation => Prompt {
      title: "Time for the test pictures",
      advice: "{why_testing(session)} You won't be told which picture is showing.",
      button: "Start trial {number}",
    }
    :trial(_) => Prompt {
      title: "Ready for trial {number}",
      advice: "A moving shape is drawing the baby's eyes to the screen. Start when they're looking.",
      button: "Start trial {number}",
    }
    :rest(cause) => Prompt {
      title: "Time for a break",
      advice: "{why_resting(cause)} The screen is blank. Go on when the baby has settled.",
      button: "End the break",
    }
    :finish(outcome) => Prompt {
      title: if outcome is :completed { "All trials are done" } else { "Time to stop" },
      advice: why_finishing(outcome, runner.is_in_sample),
      button: "Finish and see results",
    }
  }
}

fn why_testing(session: Session) -> Text {
  if has_habituated(session.trials, session.criteria) { return "Looking has fallen enough." }
  "Looking hasn't fallen enough, but that was the last habituation trial allowed."
}

table why_resting(cause: BreakCause) -> Str {
  :asked      => "Take as long as you need."
  :fussy      => "The baby is fussy."
  :exclusions => "Too many trials in a row were excluded."
}

table why_finishing(outcome: Outcome, is_in_sample: Bool) -> Str {
  :completed or :ended_early | false => "Finishing makes the trials final, and tells you which picture was which."
  :completed or :ended_early | true  => "Finishing makes the trials final. Which picture was which stays sealed until you close the sample."
  :never_habituated          | _     => "Looking didn't fall enough in the trials allowed, so this study skips the test."
  :out_of_breaks             | _     => "The baby needs another break, and this study allows no more."
}
