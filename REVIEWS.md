# Reviews

## 2027-01-08, at ae1ab74

I drove the built site in headless Chromium, with real keys, clicks and a popup, and changed no code.

These gave the right answers: 14 random sessions under mixed criteria, with exclusions, undoing and
breaks, whose CSV matched a separate model of the switch and what the baby's screen showed; a whole
sample, with excluding, putting back, a false start, double clicks, a reload, closing and its
downloads; odd numbers, reasons and file names; leaving the page during a trial; a save that fails;
and 1,000 saved sessions, which loaded in 0.8 s and downloaded in 1.7 s.

### Bugs, worst first

**1. Passing through a sleeping tab can erase a finished session's trials.**

- Input: start P01 in tab A. Leave A in the background until the browser freezes it. In tab B, press
  "Continue here", run all the trials and finish. Then switch to A and straight back, as when Ctrl+Tab
  passes over it. I froze A with DevTools' `Page.setWebLifecycleState`, with focus emulation off, and
  switched with `Target.activateTarget`.
- Right: P01 stays completed, and A says that the session has moved. README.md says that an ended
  session never changes, and that only deleting a session changes a closed sample.
- Seen: the saved session went from 4 trials and "Completed" to no trials and unfinished, with no
  warning, and a reload didn't bring it back. In a sample that had been closed meanwhile, "1 of 4 babies
  kept" became "0 of 4", and the page offered to continue P01, whose condition had been unsealed.
- The timing is tight. It happened when A had the focus for 7 to 24 ms, and not for 38 ms or more. With
  A's processor slowed four times, it happened at 39 and 69 ms, and not at 184 ms. It also happened with
  no switching, in 6 of 6 tries, when A was frozen just after it lost the focus and was later woken.

**2. A closed sample's result changes without a word on its page when a session can't be read.**

- Input: close a sample of 4 kept babies. Cut one session's saved record short, and reload the
  sample's page. (I damaged the record by hand, in IndexedDB.)
- Right: the page that gives the result says that a session is missing from it, as it does for a
  deleted one.
- Seen: "Closed · 3 of 4 babies kept" and "1 of 3 kept babies looked longer", with no notice and no
  count of what's missing. Only Sessions says "1 saved session couldn't be read", and names no sample.

**3. During a trial, Tab can leave the observer's view, and a right click beside it isn't held back.**

README.md says "During a trial or a look, the focus can't leave the observer's view, and a right click
opens no menu", so in both cases the trial should go on undisturbed.

- Input: start a real trial, hold Space, and press Shift+Tab once, or Tab six times.
- Seen: the focus left, and the trial was excluded for good: "Observer's window lost the keyboard."
- Input: in a window of 1920 by 1080, hold Space in a trial, and right-click the margin at (100, 500) or
  below the view at (960, 1000).
- Seen: the `contextmenu` event wasn't prevented, as it is at (960, 300). Headless Chromium draws no
  menu, so I couldn't see whether one then hides the release of Space, which is what the rule is for.

### Gaps that README.md names, for the owner to decide

- **"Put back" tells who shares a condition.** In a full sample of 4, I excluded P01 and P02, and added
  P05. P01 went back and P02 was refused, so P05 has P02's condition. P02's good session is also lost
  for as long as P05 is kept. This is README.md's open question.
- **Without https or localhost, tabs can overfill a sample.** With the browser's locks taken away, six
  windows that started at the same moment in a sample of 4 all got a session, each called P01.
- **A large animation's wait can tell which test picture is up.** With a 4000 by 3000 animated PNG,
  "is starting…" lasted 411 to 442 ms for it, and 348 to 403 ms for the drawing. At 1920 by 1080 the two
  couldn't be told apart. README.md's warning about large animations speaks only of lag.
- **Deleting a session rewrites a closed sample's result,** though nobody can be excluded by then.
  Deleting P01 moved the mean from 50.2% to 54.1%. The page then says "1 deleted", but the question
  beforehand says only "Its trials can't be brought back."
- **An open sample's conditions have no backup,** and `navigator.storage.persisted()` was false, so the
  browser is free to clear them when its disk runs low.

## 2027-01-08, at 85cca3f

A second look at the same code, where the review above didn't go: the baby's screen, stalls, storage
that fails as the page loads or a sample closes, picture files, and the computer's own settings. I drove
the built site in headless Chromium, and changed no code. I didn't check what's called proved.

These gave the right answers: killing the browser in a trial and after closing a sample, and then
restarting it; stopping the whole browser for 8 s in a trial, which excluded it; Back to a session that
had been ended elsewhere, and Back with a question waiting; a left click in the margin with Space held;
Caps Lock; a stray E followed by Space or Enter; decimal commas; extreme criteria in Run's preview;
empty, cut-short and oddly named pictures; GIFs, which restart at each trial; sorting, paging and
excluding in a sample of 96; and a trial with 1,000 sessions listed in another tab.

### Bugs, worst first

**1. If the observer's window stalls, the picture goes off, and the trial still counts.**

- Input: start a real trial with the defaults, and hold Space. After 1.3 s, stall the observer's window
  for 6 s, and let go 1 s later. I stalled it with a busy loop, through DevTools.
- Right: the picture stays up, or else the trial is excluded as a fault of the page, as it is when the
  baby's screen goes silent. README.md expects stalls, and times a look "even if the page is busy".
- Seen: the baby's screen was blank for 3.4 s in the middle of the trial, and then the picture came
  back. The CSV has one look, `0.000 to 8.334`, as `counted`, with no reason. The observer, who can't
  see that screen, is told nothing. It happened in all 6 stalls of 2.7 s or more, and not in one of 2 s.
  I found no ordinary use of the page that stalls it for so long, so it would take a struggling computer.

**2. If storage can't be opened as the page loads, the page says that nothing is saved, and runs a baby
outside the open sample.**

- Input: open a sample of 4, and complete P01 and P02. Load the page in a new tab while IndexedDB fails
  to open, and let it recover. (I made `indexedDB.open` throw an `UnknownError` for the first 2 s.)
  Press "Start session".
- Right: the page says that the saved work couldn't be read, as it does for one damaged record.
  README.md says that each real session takes a place in an open sample, and that two babies of a study
  can't share a code.
- Seen: no notice. Run showed no sample, offered "Change the criteria", and suggested P01. That session
  was saved as a second P01 of the same study, in no sample, so its visit can't count in the result.
- In a second such tab, Sessions still said "No session has ended yet" 15 s after storage recovered.
  "Open a sample" there did nothing, and then so did "Start session" in a healthy tab, with no message,
  until the first tab was closed. Nothing that was already saved was lost.

**3. A sample is unsealed even if its closing can't be saved, and is open again after a reload.**

- Input: complete P01 and P02 in an open sample. Fill the browser's storage (I used DevTools'
  `Storage.overrideQuotaForOrigin`), and close the sample. Reload, and free the storage.
- Right: it stays sealed until its closing is saved. README.md says that a closed sample never opens
  again, and that nobody can be excluded afterwards.
- Seen: the page said "Closed", and gave both conditions, the shares of 58.9% and 40.3%, and "1 of 2 kept
  babies looked longer". It did warn that changes couldn't be saved, and asked before the reload. Then
  the sample was "Open" and "Sealed". I excluded P01 and closed it again, for "0 of 1", and nothing
  records that the result had been seen.

**4. With a high-contrast theme, the baby gets no attention getter, and may get a white screen.**

- Input: turn on forced colors, as Windows' contrast themes do (I emulated them), and open the baby's
  screen.
- Right: the baby sees the same as ever. README.md says that the pictures are shown on black.
- Seen: between trials the screen was empty, while the observer read "A moving shape is drawing the
  baby's eyes to the screen". With a light theme it was all white, and the picture was shown on white.

**5. The exclusion keys do nothing under a Russian or Greek keyboard layout.**

- Input: in a trial, press the F key, sent as `key` "а" or "φ" with `code` "KeyF". I tried D as "в" too.
- Right: the trial is excluded, as README.md and the button's key cap say.
- Seen: the trial ran on, with no message. An observer whose eyes are on the baby wouldn't notice.

### Gaps, for the owner to decide

- **Any picture is taken for a lost one, if it has the name.** In an open sample I removed a red
  face.png from storage by hand, after P01, and added a blue one. There was no warning, and P02 was
  shown the blue one, though the study "can't change". The records know a picture only by its name.
- **The wait before the first trial grows with every photo in the browser,** and not just the study's.
  With one 24-megapixel photo of 5 MB in use, it was 0.7 s alone, 4.9 s among 10, and 18.7 s among 40,
  each time the baby's screen was opened. README.md says "a moment", and the page advises adding the
  file again. A photo that a saved session used can't be removed.
- **Copies of the site in two folders of one host share everything.** A sample that was opened at /a/
  was open at /b/ too, with its criteria and codes, so two folders can't keep two studies apart.
  README.md doesn't say so.
