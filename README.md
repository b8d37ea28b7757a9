# Second Look

A page that runs an infant habituation study, trial by trial. A picture is repeated until the baby
loses interest, and then takes turns with a new one. You hold a key while the baby looks. The page
ends the trials, calls the breaks, decides when to switch, and gives you a trial table with a reason
for each exclusion. It has no server, and keeps everything in your browser.

It's written in Stet, whose pages are experimental. It has only been tried in Chromium, and never
with a real baby or a second display, so pilot it before you collect data.

## Using it

    stet run --watch    # serves it at http://127.0.0.1:8080, and needs Node 22.15 or later
    stet release        # writes the site to site/dist

1. Under **Study**, set the criteria, and choose two pictures or add your own. They're shown on
   black, except under a high-contrast theme. A large photo is scaled down to 2,048 pixels before the
   first trial. An animation isn't, so keep one near the display's size (see Limits).
2. Under **Run**, practice on a made-up baby, which scores your key against what the baby really
   did. Or start a real session, and put its second window on a display that only the baby sees.
3. Press **Enter** to start a trial, and hold **Space** while the baby looks. The clocks start once
   the picture is up. **F**, **C**, **D** or **M** excludes the trial for fussiness, the caregiver, a
   distraction or your own mistake. Between trials, **U** undoes an exclusion that you've just made,
   **B** takes a break, and **E** ends early. A key that types a letter of a non-Latin alphabet acts as
   the letter in its place on a US keyboard.
4. Finish, to learn which picture was which, unless the baby is in a sample. **Sessions** keeps the
   results, to download as CSV.

## Running a whole sample

1. Under **Study**, open a sample of 4 to 96 babies, in multiples of 4. One is open at a time. Until
   it's closed, the study's settings can't change, though a lost picture file can be added again.
2. Each real session then takes a free place at random, and holds it even while unfinished. A place's
   condition is which picture is familiar, and which one the test begins with. The four conditions
   have equal numbers of places, or the two do if you turned off the swapping of pictures.
3. A baby whose session is completed is kept, habituated or not. Any other outcome excludes the baby.
   On the sample's page, under **Sessions**, you can also exclude a kept baby, with a reason.
   Either frees the place. So does deleting a session, which leaves only a count in its sample.
4. **Put back**, beside a reason that you typed, takes that exclusion back. The baby then counts as if
   never excluded, and nobody else changes. **It needs a free place in the baby's condition,** so do it
   before the next session if you can, since that may take the place.
5. Close the sample on its page, for good, once none of its sessions is unfinished. That unseals its
   sessions and gives its result, and nobody can be excluded or put back afterwards.

**Until a sample is closed, its babies' conditions are only in this browser.** The page says "Sealed"
and downloads leave those cells empty, so a download is no backup. If the browser's data is cleared
before then, nobody can tell which picture was which.

Don't go back to an older version of the page, and reload any tab that still has one. It can mishandle
a session that has been continued. One from before samples would also unseal their sessions, and name
the wrong pictures for the babies who had them swapped.

## Limits

REVIEWS.md has the details of most of these.

- **If storage can't be opened as the page loads,** it shows no saved work and no notice. A session
  that's started there is outside the open sample, and can repeat a code. That tab can also keep others
  from starting one. If your work seems to have gone, close the tab and open a new one.
- **The browser may clear its storage when the disk runs low,** and an open sample has no backup.
- **At a plain http address, tabs can't take turns with a sample.** If they act at the same moment, they
  can overfill it, share a code or undo each other's change to it. Use https or localhost.
- **Copies of the site in two folders of one host share everything,** so they can't keep studies apart.
- **Turn off any high-contrast theme.** It hides the attention getter, and can make the baby's screen
  white.
- **A very large animation** may lag behind its trial's clocks. Its longer wait can also tell the
  observer which test picture is up.
- **The wait before the first trial grows with every photo in the browser,** used or not. It was 19 s
  with 40 large ones, each time the baby's screen was opened.
- **A picture is known only by its name.** Any file with a lost one's name is taken for it, even in an
  open sample.
- **Tab or Shift+Tab can take the focus out of the page,** which excludes a running trial. A right click
  outside the observer's view can open the browser's menu, which may hide the release of Space.
- **A reload while the baby's screen is silent can lose a mark of fussiness, and its break.** That trial
  is still excluded.
- **Deleting a session changes a closed sample's result,** and the question doesn't warn of that.
- **A tab that's frozen in the middle of a save** holds up the other tabs' storage, and with it
  "Continue here". Switch to that tab, or close it.
- **If storage is full when a session outside a sample is deleted,** the note of that may not be saved.
  A sleeping tab that was running the session could then bring it back.

## The rules that it keeps

Each rule says which part of it is proved for every input, and which is only tested. Two gaps are
shared by all of them.

- The proofs are about the rules, and not the page around them. Giving the rules the keys, the clock,
  the criteria and the saved sessions is only tested. So are saving, what's drawn, and the downloads.
- The proofs don't rule out a step that crashes or never finishes.

**The baseline and the trials compared with it never overlap.**

- Proved: under any criteria, each baseline trial comes before each compared one. The baseline is the
  first or the longest run, as the study asks. The last counted trials are compared with it exactly
  when their window or block is full. A baby has habituated exactly when the mean of those trials is
  at most the study's percentage of the baseline's mean.

**Excluded trials never count toward the switch.**

- Proved: neither window holds one, and the switch and the trial limit come out as if they had never
  been run. A trial is a test exactly when the trials before it call for the switch. A trial is
  excluded if it's cut short, has too little looking or is marked by the observer. Only the last
  trial's exclusion can ever change.
- Only tested: noticing that the baby's screen is closed, hidden or silent, or lacks a picture's file.

**Brief glances away never count as looking.**

- Proved: a trial's looking time gains all the time spent looking, and none of the time away. The timer
  calls for a trial's end once a look away is long enough and no sooner, and stops at the time limit.
- Only tested: that the trial then ends just when the timer says. So are the small sums that the proofs
  take on trust, such as a look's length, the time away and seconds to milliseconds.

A look is timed by when its key moved, even if the page is busy. A key that moves just as the page
stalls can be up to 40 ms out.

**No time before the picture is up ever counts.**

- Proved: a real trial waits to be told that its picture is up, and its clocks then start from zero.
  The wait ends at 3 s. A trial that ends while it waits is excluded for good, with no looking and no
  length. Practice doesn't wait.
- Only tested: noticing when the picture is up, which is taken to be once the browser has drawn a frame
  with it. **The display's own lag isn't measured.**

**A trial counts only if its picture was up from its start to its end.**

- Proved: once told when the picture went off, the rules exclude the trial for good exactly if it ran
  past that time. That's for a trial that's running, or that the observer could still exclude.
- Only tested: that they're told in time. The baby's screen says what became of each picture, and the
  session can't go on until it has. The tests stall the observer's window, and make the screen deaf.

**The observer's view never reveals which test picture is showing.**

- Proved: a session gives out neither its report nor the list of pictures shown until it has ended.
  After that, the rules never change it or ask for another picture.
- Checked by the compiler: the observer's view can't fetch an unfinished session's order, read
  storage, ask what's showing or listen in on the baby's screen. The few files that package.stet lets
  do those things are trusted not to pass the order on.
- Only tested: that the view is the same under both orders. It has the same words, attributes and
  layout before, during and after test trials, and with an exclusion, a break, a reload or a made-up
  baby. It has the same words while a trial waits for its picture. A second copy of the baby's screen
  shows no picture.
- Only tested: that the wait is as long for either picture, with a drawing and a 24-megapixel photo.
  A very large animation does take longer.

An observer can still guess from the baby, so one made-up baby in four secretly prefers the familiar
picture. The order isn't hidden from the browser's developer tools.

**The trial table gives a reason for each exclusion.**

- Proved: each trial has a row, with its looking time, and a reason exactly if it was excluded. Unless
  it's sealed, the row says whether the baby's screen was told to show the familiar or the new picture.
- Only tested: the other columns, including the picture's name.

**No condition holds more babies than it has places.**

- Proved: the conditions in use have equal numbers of places, and a place is free exactly when no baby
  holds it. Starting in a free place never overfills a condition. Nor does running or deleting a
  session, or excluding or putting back a baby. So a full sample is exactly balanced.
- Only tested: drawing a free place, and tabs taking turns, with six windows that start at once, and
  one that starts as another puts a baby back. Taking turns needs https or localhost.

**Until a sample's closing is saved, nothing reveals its babies' conditions.**

- Proved: a session's report is sealed exactly when its sample isn't known to be closed. A sealed
  report states no condition, and doesn't say which trials were familiar or new. A sample can be closed
  exactly when none of its sessions is unfinished, and never opens again.
- Checked by the compiler: no view can ask a session for its condition.
- Only tested: that nothing else gives a condition away. Results, Sessions and the sample's page have
  the same words, attributes and downloads in all four conditions, and the observer's view has the
  same words.
- Only tested: that the page knows a sample only as it's saved. The tests make each kind of change
  with storage full.

It's also proved that a sealed report, the start of a trial and the answer to "Put back" don't depend
on which condition a baby has. But those proofs take on trust the step that wipes a condition from a
session, which is only tested. **"Put back" can still tell whether two babies share a condition,** which
the owner has accepted.

**An excluded baby always has a reason, and never counts in the result.**

- Proved: a baby is excluded exactly when the session ended without being completed, or you typed a
  reason. No reason is blank. You can only exclude a kept baby of an open sample. There's no result
  until the sample is closed, and it's worked out from the kept babies alone.
- Only tested: that a session is only called completed once all its test trials are done. So are the
  result's figures and the counts by reason. Student's t is tested against printed tables, and against
  the area under its curve at every size of sample.

**A baby who is put back counts as if never excluded, and nobody else changes.**

- Proved: a baby is put back exactly when the sample is open, you excluded them for the reason that
  the question gave, and their condition has a free place. Excluding a baby and putting them straight
  back leaves the sample as it was. No other baby's exclusion changes, and a refusal changes nothing.
  Nobody is excluded or put back once the sample is closed.
- Only tested: which cause a refusal names.

A closed sample's result isn't frozen. It's worked out afresh from the saved sessions, so it changes
if one is deleted or can't be read. **The page can't tell whose session an unreadable one was.** So
every sample's page says how many there are, and so does Run while a sample is open. Nothing is
blocked, and the baby's place and code are free. The downloads carry no such notice.

**No tab undoes what another has saved of a session.**

Each tab saves a session under a key of its own, so this needs neither https nor localhost.

- Proved: of a session's saved copies, the rules pick the one from its latest handover between tabs.
  They pick none of a session that's noted as deleted, and leave out no other session.
- Only tested: numbering the handovers, that the tabs' keys differ, clearing away the older copies,
  that "Continue here" starts from the last save, and that a tab lets go of a session that it has lost.
  The tests freeze a tab and have it act as it wakes, let a failed save come late, and have four
  windows continue at once.

**The page's own faults never cost a baby a break.**

- Proved: a trial that's lost to such a fault neither calls a break nor stops the session for want of
  one. If that trial had been marked fussy, its break stays due.
- Only tested: that those trials are left out when later exclusions in a row are counted.

**The smaller rules.**

- Proved: a trial that's excluded for fussiness is never followed by another without a break. Practice
  sends no picture to the baby's screen. A suggested code differs from every code that it's checked
  against.
- Proved, if Stet's experimental model of a page is right: a session is only deleted, a baby put back
  or a sample closed after a yes to a question.
- Checked as they're typed, and as they're read from storage: the criteria's ranges.
- Only tested: keeping the study fixed while a sample is open, refusing a code that's in use or
  criteria that no baby could meet, the warning of a low target, other breaks, the rest of practice,
  the baby's screen, the notice of unreadable sessions, and the keys of other alphabets.
- Not tested: the beep's sound.

## The owner's decisions

- **A real trial is timed from its picture.** A key that's already held counts from then. Until then
  the observer is told that the trial is starting, and whatever excludes a running trial still does.
  If the picture isn't up 3 s after Enter, the trial is excluded for good, as a fault of the screen.
- **The page's own faults use up no breaks.** A trial that's excluded for a lost screen, picture or
  keyboard, a late picture, a blank screen or a closed page neither adds to the exclusions in a row nor resets them.
  But if a fault of the screen replaces a mark of fussiness, that break is still called, and used up.
- **A trial whose picture goes off before its end is excluded for good.** A stall that leaves the
  picture up changes nothing.
- **Two babies of a study can't share a code.** A typed code is refused if a saved real session has
  it, ended or not, under the same study name. A deleted session's code is never suggested again, but
  may be typed, so that a false start can be redone.
- **Closing a sample, excluding a baby and putting one back take effect once they're saved.** If that
  fails, the page says so, and you can try again.
- **A baby whose condition is full can't be put back,** until a place in it is free again. The page says
  why, only after a yes, and names no other baby. That can tell whether babies share a condition, but
  never which one it is.
- **A baby whose target is below the least looking is run as usual,** and can't habituate against that
  baseline. With the defaults, that's a baseline under 2 s. The observer's view and the results say so.
- **At the trial limit, the default is "Test anyway",** and the baby is reported as not habituated.
- **A session with no trials stays out of the trial CSV.** It has a row in its sample's CSV of babies.
- **A session's chart marks an excluded trial that has no looking,** with a cross in place of "0.0".

## Decisions where the brief is silent

- Looking that's exactly at the target has fallen enough.
- A study can't be run if no baby could habituate in it, as when the target's share of the longest
  trial is below the least looking.
- Capitals and spaces at either end are ignored in a study's name, as they are in a code. A suggested
  code is new to every study. Deleting a session leaves just its code in the browser.
- A bad entry on Study leaves the setting as it was. Its notice stays beside the field until that gets
  a good entry, or the page is reloaded. A file that's refused as a picture is treated the same way.
- Any press of the key is a look. "Least looking" applies to the trial's total.
- The longest baseline is the run of counted trials with the most looking so far, and the earliest
  wins a tie. If it moves, the comparison waits for a full window after it. Blocks are counted from
  the baseline's end. A break doesn't reset either window.
- The last trial can be excluded until the next trial or a break is taken, which also takes back a
  switch that it caused. A trial that was stopped partway can't be restored.
- An excluded test trial is run again with the same picture, so the table may show that the baby
  had already seen the new one.
- Outside a sample, the first test picture is a coin toss for each session, and isn't balanced.
- A trial is excluded if the observer's window loses the keyboard, the baby's screen is closed or
  hidden, or the page is reloaded. The session can then be continued, in one tab at a time.
- "Continue here" is refused while storage is full, since no other tab could be told to let go.
- During a trial or a look, a notice can't take the focus from the observer's view, and a right click
  inside that view opens no menu.
- A baby's screen that's silent for 3 s counts as closed. After each trial the session waits to hear
  from it, which is normally at once, and otherwise excludes that trial for good.
- The baby's screen goes blank if the observer's window is silent for 3 s, as in a stall. A trial that
  had ended by then counts. One that you stop before the page hears of it keeps your reason.
- The first window that's showing is the baby's screen, and any other copy is told that it's spare.
  **Open it** always opens a new window, so that a stall there needn't freeze the observer's.
- No trial starts unless the baby's screen can open both pictures, and losing either one excludes the
  trial for good. Missing a file only when its turn came would give the order away. To go on, add
  the file again under its old name, in another tab.
- Samples are numbered from 1, and can't be deleted. One that can't be read stays sealed. A session
  that began before a sample opened isn't in it, and doesn't hold up its closing.
- Opening a sample and deleting one of its sessions also wait for the sample to be saved, since a save
  that came late could reopen it. Other sessions can be deleted while storage is full.
- Every free place is equally likely, so a condition with more of them is drawn more often.
- A sealed session hides the picture and role of every trial, even with swapping off.
- While a sample is open, a file can only be added under the name of a picture that the study or a
  saved session uses, and that doesn't change which pictures are chosen.
- Reasons for excluding a baby are counted together if they differ only in capitals or outer spaces.
- A yes to "Put back" is for the reason that the question gave. It's refused if another tab has put the
  baby back meanwhile, or excluded them again for a different reason.
- Sessions says "Completed, excluded" of a baby whom you excluded. The downloads' outcome is `completed`.
- A sample's mean needs one baby, and its deviation and interval need two. A tie isn't "longer".
- A sample's trial CSV has its excluded babies' trials too. The CSV of babies says who was kept, and
  has the same `study`, `participant` and `started` to match them by. Its figures have four decimals.
- The chart's cross stands for any excluded trial that would read "0.0", so for under 0.1 s of looking.

## The code

site/src/rules has the rules and their claims, with no vars or views. site/src/state has the vars,
and site/src/views draws them. To check it all, run `stet prove --thorough` and then
`stet test --thorough --scripts`, which needs Chromium and Python 3.10. The scripts in test/
cover what needs a real clock, a real popup, a stall, a frozen tab, another keyboard or windows that act at the same moment.

The page uses Stet's look, data_table, dialog, toasts, shortcuts, uploads and icons. It leaves out
tabs, since its screens are links that Back should follow, and tooltips, since every hint is written
beside its control. A sample's counts are plain lists, with nothing for data_table to sort. Space has
its own handlers, since shortcuts doesn't report a key's release.
