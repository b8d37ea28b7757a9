// A finished trial, and the reasons that one can be excluded for.
import json { Json }
import ./criteria { Criteria, milliseconds }
import ./gaze { Ending, Gaze }

// A test trial has only its place among the tests, from 0. It doesn't say what was shown.
pub type Kind = habituation | test(slot: Size)

// Who gives a reason. The page gives one for each of its own faults.
pub type Giver = observer | page

// Something that went wrong around the baby, or with the page. The page's are all for good. The
// observer can take back one of theirs, unless it cut its trial short.
pub table Mishap | given_by: Giver | label: Str {
  fussy          | :observer       | "Baby was fussy"
  caregiver      | :observer       | "Caregiver interfered"
  distraction    | :observer       | "Distraction in the room"
  miscoded       | :observer       | "Observer's mistake"
  lost_focus     | :page           | "Observer's window lost the keyboard"
  lost_screen    | :page           | "Baby's screen was closed or hidden"
  interrupted    | :page           | "Page was closed during the trial"
  lost_picture   | :page           | "A picture's file was missing"
  late_picture   | :page           | "Baby's screen didn't show the picture in time"
  blank_screen   | :page           | "Baby's screen went blank during the trial"
}

pub type ObserverMishap = Mishap where it.given_by is :observer
pub type PageMishap = Mishap where it.given_by is :page

pub type Exclusion = no_look | too_little_looking | mishap(Mishap)

pub fn Exclusion.reason(self, criteria: Criteria) -> Text {
  match self {
    :no_look => "Never looked"
    :too_little_looking => "Looked for less than {criteria.least_looking} s"
    :mishap(mishap) => mishap.label
  }
}

pub data Trial { key number: Int, kind: Kind, gaze: Gaze, ending: Ending, exclusion: Exclusion? }

pub Trial is Json

pub fn Trial.is_kept(self) -> Bool { @exclusion is none }

// Whether the trial was lost through the page, and so says nothing of how the baby is doing.
pub fn Trial.is_fault_of_page(self) -> Bool {
  @exclusion is some(:mishap(mishap)) and mishap.given_by is :page
}

// Whether the trial is excluded for good, so that the observer can't take that back.
pub fn Trial.is_spoiled(self) -> Bool { @ending is :stopped or @is_fault_of_page() }

// Whether the trial counts toward the switch to the test pictures.
pub fn Trial.counts(self) -> Bool { @kind is :habituation and @is_kept() }

pub fn judge(gaze: Gaze, criteria: Criteria) -> Exclusion? {
  claim (result is none) == (gaze.looking_time() >= milliseconds(criteria.least_looking))

  if gaze.looks.is_empty() { return :no_look }
  if gaze.looking_time() < milliseconds(criteria.least_looking) { return :too_little_looking }
  none
}
