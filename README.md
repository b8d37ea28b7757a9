# Second Look

This page runs an infant habituation study. A baby is shown one picture, trial after trial, until
they lose interest. Then comes the test, in which that familiar picture takes turns with a new one.
You hold a key while the baby looks. The page ends the trials, calls the breaks, decides when to
switch to the test, and gives you a trial table. It has no server, and keeps everything in your
browser.

- A **counted trial** is a trial before the test that wasn't excluded.
- The **baseline** is a run of counted trials that shows how long the baby looked while interested.
  The baby has **habituated** once a later run falls to the **target**, which is a share of the
  baseline's mean.
- A baby's **condition** is which picture is the familiar one, and which one the test begins with.
- A **sample** is a set number of places for babies, split evenly among the conditions.

The page is written in Stet, whose pages are experimental. It has only been tried in Chromium, and
never with a real baby or a second display, so pilot it before you collect data.

## Running it

    stet run --watch    # serves it at http://127.0.0.1:8080, and needs Node 22.15 or later
    stet release        # writes the site to site/dist

Under **Study**, you set the criteria, and choose two pictures or add your own. Under **Run**, you
start a real session, or practice on a made-up baby, which scores your key against what the baby
really did. **Sessions** keeps the results, to download as CSV. These are the default criteria:

- A trial ends after a look away of 2 s, after 8 s with no look, or at 20 s. It's excluded if its
  looks add up to less than 1 s, which is the least looking.
- The baseline is the first 3 counted trials, and the target is 50%. The last 3 are compared with it
  after every trial. After 14 counted trials, the baby is tested anyway, and reported as not
  habituated.
- The test has 2 pairs of trials.
- One fussy trial calls a break, as do 2 exclusions in a row. The session stops if a third break
  would be called.

**Enter** starts a trial, and you hold **Space** while the baby looks. **F**, **C**, **D** or **M**
excludes the trial for fussiness, the caregiver, a distraction or your own mistake. Between trials,
**U** undoes that exclusion, **B** takes a break, and **E** ends the session early. A trial that's
excluded **for good** can't be brought back.

### A worked session

This takes about two minutes, in a browser with nothing saved. The figures are for exact timing, so
yours will differ a little.

1. Press **Start session**, and then **Open it**. The new window is the baby's screen, which you
   normally mustn't see. Put the two windows side by side, and click on the first, which says "Ready
   for trial 1".
2. For each trial, hold **Space** and press **Enter**. Let go when the Looking clock reaches the
   time that you want, and the trial ends 2 s later.
3. Run trials of 8, 6 and 4 s. The page says "The baseline (trials 1, 2, 3) is 6.00 s, so the target
   is 3.00 s."
4. Run a trial of 5 s, and then press **D**. It says "Trial 4 is excluded. Distraction in the room."
5. Run trials of 3, 2 and 2 s. It says "Recent looking (trials 5, 6, 7) is 2.33 s, which meets it."
   The heading is now "Time for the test pictures".
6. Run trials of 6, 2, 6 and 2 s, and press **Finish and see results**.

A coin toss picks the first test picture. If it was the new one, the results say "Habituated after 6
counted trials, and looked longer at the new picture." The familiar and the new picture's test means
and the new picture's share are 2.00 s, 6.00 s and 75%. This is the trial table, without its
drawings of the looks:

| Trial | Stage | Picture | Looking (s) | Length (s) | Ended by | Used as |
|-|-|-|-|-|-|-|
| 1 | Habituation | Bullseye | 8.000 | 10.000 | Looked away | Baseline |
| 2 | Habituation | Bullseye | 6.000 | 8.000 | Looked away | Baseline |
| 3 | Habituation | Bullseye | 4.000 | 6.000 | Looked away | Baseline |
| 4 | Habituation | Bullseye | 5.000 | 7.000 | Looked away | Excluded: Distraction in the room |
| 5 | Habituation | Bullseye | 3.000 | 5.000 | Looked away | Compared |
| 6 | Habituation | Bullseye | 2.000 | 4.000 | Looked away | Compared |
| 7 | Habituation | Bullseye | 2.000 | 4.000 | Looked away | Compared |
| 8 | Test 1 | Checkers (new) | 6.000 | 8.000 | Looked away | Test |
| 9 | Test 2 | Bullseye | 2.000 | 4.000 | Looked away | Test |
| 10 | Test 3 | Checkers (new) | 6.000 | 8.000 | Looked away | Test |
| 11 | Test 4 | Bullseye | 2.000 | 4.000 | Looked away | Test |

If the familiar one came first, the two pictures trade places in the last four rows. The results
then say "Habituated after 6 counted trials, and looked longer at the familiar picture." The figures
are 6.00 s, 2.00 s and 25%.

### A whole sample

1. Under **Study**, open a sample of 4 to 96 babies, in multiples of 4. It has four conditions, or
   two if you turn off the swapping of pictures.
2. Run real sessions until it's full. Each takes a free place, and its results are **sealed** for
   now, which hides the baby's condition.
3. On the sample's page, under **Sessions**, you can exclude a baby, or **Put back** one whom you
   excluded. Put a baby back before the next session if you can, since that may take the place.
4. Close the sample on that page, to unseal its sessions and get its result.

## The rules that must always hold

What's proved holds for every input, but the proofs are about the rules, and not the page around
them. So giving the rules the keys, the clock, the criteria and the saved sessions is only tested,
as are saving, drawing and the downloads. No proof rules out a step that crashes or never finishes.

**The baseline and the trials compared with it never overlap.** That's proved under any criteria.
It's also proved that the baseline is the first or the longest run, as the study asks, and that the
earliest wins a tie. The last counted trials are compared with it exactly when a whole run, or a
whole number of blocks, has followed it, and the baby has habituated exactly when their mean is at
or below the target.

**Excluded trials never count toward the switch.** It's proved that neither run holds one, and that
the switch and the trial limit come out as if they had never happened. A trial is a test exactly
when the trials before it call for the switch. A trial is excluded if it's cut short, has too little
looking or is marked by the observer, and only the last trial's exclusion can ever change.

**Brief glances away never count as looking.** It's proved that a trial's looking time gains all the
time spent looking, and none of the time away. The timer calls for the trial's end once a look away
is long enough and no sooner, and stops at the time limit. That the trial ends just then is only
tested, as are the small sums that the proofs trust, such as a look's length.

**No time before the picture is up ever counts.** It's proved that a real trial waits to be told
that its picture is up, and that its clocks then start from zero. A trial that's stopped while it
waits, or is still waiting 3 s after Enter, is excluded for good, with no looking and no length.
Practice doesn't wait. It's only tested that you're told of the wait, that a key that's already held
counts from the picture, and that the page notices the picture, which it takes to be up once the
browser has drawn a frame with it.

**A trial counts only if its picture was up from its start to its end.** The baby's screen says what
became of each picture, and the session waits to hear that, or else excludes the trial for good.
It's proved that, once told when the picture went off, the rules exclude the trial for good exactly
if it ran past that time. That's for a trial that's running, or that you could still exclude. It's
only tested that they're told in time, and that the page notices a screen that's closed, hidden or
silent, or lacks a picture's file.

**The page's own faults never cost a baby a break.** Those are a lost or blank screen, a lost or
late picture, an observer's window that loses the keyboard, and a page that's closed or reloaded.
Each excludes its trial for good. It's proved that such a trial neither calls a break nor stops the
session for want of one. If it had been marked fussy, that break stays due. It's only tested that
this break is then used up, and that these trials neither add to the exclusions in a row nor reset
them.

**The observer's view never reveals which test picture is showing.**

- It's proved that a session gives out neither its report nor the list of pictures shown until it
  has ended. After that, the rules never change it or ask for another picture.
- The compiler checks that no view can fetch an unfinished session's order, read storage, ask what's
  showing or listen in on the baby's screen. The few files that package.stet lets do those things
  are trusted not to pass the order on.
- It's only tested that the view has the same words, attributes and layout under both orders, and
  the same words while a trial waits for its picture. It's also only tested that the wait is as long
  for a drawing as for a 24-megapixel photo, and that a second copy of the baby's screen shows no
  picture.

**The trial table gives a reason for each exclusion.** It's proved that each trial has a row, with
its looking time, and a reason exactly if it was excluded. Unless it's sealed, the row says whether
the screen was told to show the familiar or the new picture. The picture's name and the other
columns are only tested.

**No condition holds more babies than it has places.** A session holds its place even while
unfinished, until its baby is excluded or it's deleted. It's proved that the conditions in use have
equal numbers of places, and that a place is free exactly when no baby holds it. No condition is
overfilled by starting in a free place, running or deleting a session, or excluding or putting back
a baby, so a full sample is exactly balanced. It's only tested that the place is drawn from the free
ones, and that tabs take turns to do so.

**Until a sample's closing is saved, nothing reveals its babies' conditions.**

- It's proved that a session's report is sealed exactly when its sample isn't known to be closed. A
  sealed report states no condition, and doesn't say which trials were familiar or new, even with
  swapping off. A sample can be closed exactly when none of its sessions is unfinished, and never
  opens again.
- It's also proved that a sealed report, the start of a trial and the answer to "Put back" don't
  depend on which condition a baby has. Those proofs trust the step that wipes a condition from a
  session, which is only tested.
- The compiler checks that no view can ask a session for its condition.
- It's only tested that the page knows a sample only as it's saved, that Results, Sessions and the
  sample's page have the same words, attributes and downloads in all four conditions, and that the
  observer's view has the same words.

**An excluded baby always has a reason, and never counts in the result.** It's proved that a baby is
excluded exactly when the session ended without being completed, or you typed a reason, so a baby
who didn't habituate can be kept. No reason is blank, and you can only exclude a kept baby of an
open sample. There's no result until the sample is closed, and it's worked out from the kept babies
alone. It's only tested that a completed session has all its test trials. So are the counts by
reason and the result's figures, including Student's t at every size of sample.

**A baby who is put back counts as if never excluded, and nobody else changes.** It's proved that a
baby is put back exactly when the sample is open, you excluded them for the reason that the question
gave, and their condition has a free place. Excluding a baby and putting them straight back leaves
the sample as it was. No other baby's exclusion changes, and a refusal changes nothing. It's only
tested that a refusal gives the right cause, comes only after a yes, and names no other baby.

**No tab undoes what another has saved of a session.** Each tab saves under a key of its own, so
this needs neither https nor localhost. It's proved that the rules pick the copy from a session's
latest handover between tabs. They pick none of a session that's noted as deleted, and leave out no
other session. It's only tested that handovers are numbered, the tabs' keys differ, older copies are
cleared away, "Continue here" starts from the last save, and a tab lets go of a session that it has
lost.

Four smaller rules are proved too. A trial that's excluded for fussiness is never followed by
another without a break. Practice sends no picture to the baby's screen. A suggested code differs
from every code that it's checked against. And if Stet's experimental model of a page is right, a
session is only deleted, a baby put back or a sample closed after a yes to a question.

## The other rules

Take these as only tested. The beep's sound isn't tested at all.

**The study**

- The criteria's ranges are checked as they're typed, and as they're read from storage. A bad entry
  leaves the setting as it was, and its notice stays until that field gets a good entry or the page
  is reloaded. A file that's refused as a picture is treated the same way.
- A study can't be run if no baby could habituate in it, as when the target's share of the longest
  trial is below the least looking.
- Two babies of a study can't share a code, even if a session is unfinished. Capitals and outer
  spaces are ignored in codes and in a study's name. A suggested code is new to every study.
  Deleting a session leaves just its code in the browser, which is never suggested again, but may be
  typed to redo a false start.
- Pictures are shown on black. A large photo is scaled down to 2,048 pixels before the first trial,
  but an animation isn't.

**Trials**

- Any press of Space is a look, and is timed by when the key moved, even if the page is busy.
- A key that types a letter of a non-Latin alphabet acts as the letter in its place on a US
  keyboard.
- During a trial or a look, a notice can't take the focus from the observer's view, and a right
  click inside that view opens no menu.
- The last trial can be excluded until the next trial or a break is taken, which also takes back a
  switch that it caused. A trial that was stopped partway can't be restored.
- An excluded test trial is run again with the same picture, so the baby may already have seen the
  new one.
- A break resets neither the baseline nor the trials compared with it.
- A baby whose target is below the least looking is run as usual, and can't habituate against that
  baseline. With the defaults, that's a baseline under 2 s. The observer's view and the results say
  so.
- Outside a sample, the first test picture isn't balanced over the babies.
- An unfinished session can be continued, in one tab at a time. "Continue here" is refused while
  storage is full.

**The baby's screen**

- The first window that's showing is the baby's screen, and any other copy is told that it's spare.
  **Open it** always opens a new window.
- A screen that's silent for 3 s counts as closed. The screen itself goes blank if the observer's
  window is silent for 3 s, as in a stall. A stall that leaves the picture up changes nothing.
- No trial starts unless the screen can open both pictures, and losing either one loses the trial.
  To go on, add the file again under its old name, in another tab.

**Samples**

- One is open at a time, and the study can't change meanwhile. A file can then only be added under
  the name of a picture that the study or a saved session uses, and that doesn't change which
  pictures are chosen.
- Samples are numbered from 1, and can't be deleted. One that can't be read stays sealed.
- A session that began before a sample opened isn't in it, and doesn't hold up its closing.
- Every free place is equally likely to be drawn.
- Deleting a session leaves only a count in its sample.
- Opening or closing a sample, excluding or putting back a baby, and deleting one of its sessions
  take effect once they're saved. If that fails, the page says so, and you can try again. Other
  sessions can be deleted while storage is full.

**Results**

- A session's chart has a cross in place of "0.0" for an excluded trial with under 0.1 s of looking.
- Sessions says "Completed, excluded" of a baby whom you excluded, and the downloads' outcome is
  `completed`.
- Reasons for excluding a baby are counted together if they differ only in capitals or outer spaces.
- A sample's mean needs one baby, and its deviation and interval need two. A tie isn't "longer".
- A sample's trial CSV has its excluded babies' trials too. Its CSV of babies says who was kept, has
  the same `study`, `participant` and `started` to match them by, and gives its figures to four
  decimals. A session with no trials has a row there, but none in a trial CSV.

## Limits

**Storage**

- **Until a sample is closed, its babies' conditions are only in this browser.** Downloads leave
  those cells empty, so they're no backup. If the browser's data is cleared, which it may be when
  the disk runs low, nobody can tell which picture was which.
- **Don't go back to an older version of the page,** and reload any tab that still has one. It can
  mishandle a session that has been continued. One from before samples would also unseal their
  sessions, and name the wrong pictures for the babies who had them swapped.
- **If storage can't be opened as the page loads,** it shows no saved work and no notice. A session
  that's started there is outside the open sample, and can repeat a code. That tab can also keep
  others from starting one. If your work seems to have gone, close the tab and open a new one.
- **At a plain http address, tabs can't take turns with a sample.** If they act at the same moment,
  they can overfill it, share a code or undo each other's change to it. Use https or localhost.
- **Copies of the site in two folders of one host share everything,** so they can't keep studies
  apart.
- **A closed sample's result changes if a session is deleted or can't be read,** since it's worked
  out afresh. The question before deleting doesn't warn of that.
- **The page can't tell whose session an unreadable one was.** So every sample's page says how many
  there are, and so does Run while a sample is open. Nothing is blocked, and the baby's place and
  code are free. The downloads carry no such notice.
- **A tab that's frozen in the middle of a save** holds up the other tabs' storage, and with it
  "Continue here". Switch to that tab, or close it.
- **If storage is full when a session outside a sample is deleted,** the note of that may not be
  saved. A sleeping tab that was running the session could then bring it back.

**Timing and keys**

- **The display's own lag isn't measured,** and a key that moves just as the page stalls can be up
  to 40 ms out.
- **A trial that you stop before the page hears that the screen went blank** keeps your reason.
- **A reload while the baby's screen is silent can lose a mark of fussiness, and its break.** That
  trial is still excluded.
- **Tab or Shift+Tab can take the focus out of the page,** which excludes a running trial. A right
  click outside the observer's view can open the browser's menu, which may hide the release of
  Space.

**Pictures and blinding**

- **Turn off any high-contrast theme.** It hides the attention getter, and can make the baby's
  screen white.
- **A very large animation** may lag behind its trial's clocks, and its longer wait can tell the
  observer which test picture is up. Keep one near the display's size.
- **The wait before the first trial grows with every photo in the browser,** used or not. It was 19
  s with 40 large ones, each time the baby's screen was opened.
- **A picture is known only by its name.** Any file with a lost one's name is taken for it, even in
  an open sample.
- **An observer can still guess from the baby,** so one made-up baby in four secretly prefers the
  familiar picture. The order isn't hidden from the browser's developer tools.
- **"Put back" can tell whether two babies share a condition,** though never which one it is.

## The code

site/src/rules has the rules and their claims, with no vars or views. site/src/state has the vars,
and site/src/views draws them.

What the page calls a session is two things in the code. A `Session` has the criteria, the trials
and the breaks, and nothing about pictures, so the observer's view can be given it. A `Visit` is a
`Session` together with the baby's code, pictures and secret condition, and is what's saved. A view
only gets a visit inside a `Report`, once it has ended. While a tab runs a visit, it holds it in a
`Sitting`, which decides when each trial is final.

To check it all, run `stet prove --thorough` and then `stet test --thorough --scripts`, which needs
Chromium and Python 3.10. The page tests share the steps in observing.tests and sampling.tests, and
worked_session.tests follows the session above. The scripts in test/ cover what needs a real clock,
a real popup, a stall, a frozen tab, another keyboard or windows that act at the same moment. They
share chromium.py and observing.py.

The page uses Stet's look, data_table, dialog, toasts, shortcuts, uploads and icons. It leaves out
tabs, since its screens are links that Back should follow, and tooltips, since every hint is written
beside its control. A sample's counts are plain lists, with nothing for data_table to sort. Space
has its own handlers, since shortcuts doesn't report a key's release.
