// A finished trial, and the reasons that one can be excluded for.
import json { Json }
import ./criteria { Criteria, milliseconds }
import ./gaze { Ending, Gaze }

// A test trial has only its place among the tests, from 0. It doesn't say what was shown.
pub type Kind = habituation | test(slot: Size)

// Something that went wrong around the baby, or with the page.
pub table Mishap | label: Str {
  fussy          | "Baby was fussy"
  caregiver      | "Caregiver interfered"
  distraction    | "Distraction in the room"
  miscoded       | "Observer's mistake"
  lost_focus     | "Observer's window lost the keyboard"
  lost_screen    | "Baby's screen was closed or hidden"
  interrupted    | "Page was closed during the trial"
  lost_picture   | "A picture's file was missing"
  late_picture   | "Baby's screen didn't show the picture in time"
  blank_screen   | "Baby's screen went blank during the trial"
}

// Whether a picture that had come up may have gone off too soon.
pub fn Mishap.cuts_picture(self) -> Bool { self is :lost_screen | :lost_picture | :blank_screen }

pub type Exclusion = no_look | too_little_looking | mishap(Mishap)

pub fn Exclusion.reason(self, criteria: Criteria) -> Text {
  match self {
    :no_look => "Never looked"
    :too_little_looking => "Looked for less than {criteria.least_looking} s"
    :mishap(mishap) => mishap.label
  }
}

pub data Trial { key number: Int, kind: Kind, gaze: Gaze, ending: Ending, exclusion: Exclusion? }

pub Trial is Json

pub fn Trial.is_kept(self) -> Bool { @exclusion is none }

// Whether the trial is excluded for good, so that the observer can't take that back.
pub fn Trial.is_spoiled(self) -> Bool {
  @ending is :stopped or (@exclusion is some(:mishap(mishap)) and mishap.cuts_picture())
}

// Whether the trial was lost through the page, and so says nothing of how the baby is doing.
pub fn Trial.is_fault_of_page(self) -> Bool {
  some(:mishap(mishap)) = @exclusion else return false
  mishap.cuts_picture() or mishap is :late_picture | :lost_focus | :interrupted
}

// Whether the trial counts toward the switch to the test pictures.
pub fn Trial.counts(self) -> Bool { @kind is :habituation and @is_kept() }

pub fn judge(gaze: Gaze, criteria: Criteria) -> Exclusion? {
  claim (result is none) == (gaze.looking_time() >= milliseconds(criteria.least_looking))

  if gaze.looks.is_empty() { return :no_look }
  if gaze.looking_time() < milliseconds(criteria.least_looking) { return :too_little_looking }
  none
}
