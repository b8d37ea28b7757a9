# Reviews

## 2027-01-08, at ae1ab74

I drove the built site in headless Chromium, with real keys, clicks and a popup, and changed no code.

These gave the right answers: 14 random sessions under mixed criteria, with exclusions, undoing and
breaks, whose CSV matched a separate model of the switch and what the baby's screen showed; a whole
sample, with excluding, putting back, a false start, double clicks, a reload, closing and its
downloads; odd numbers, reasons and file names; leaving the page during a trial; a save that fails;
and 1,000 saved sessions, which loaded in 0.8 s and downloaded in 1.7 s.

### Bugs, worst first

**1. Passing through a sleeping tab can erase a finished session's trials.**

- Input: start P01 in tab A. Leave A in the background until the browser freezes it. In tab B, press
  "Continue here", run all the trials and finish. Then switch to A and straight back, as when Ctrl+Tab
  passes over it. I froze A with DevTools' `Page.setWebLifecycleState`, with focus emulation off, and
  switched with `Target.activateTarget`.
- Right: P01 stays completed, and A says that the session has moved. README.md says that an ended
  session never changes, and that only deleting a session changes a closed sample.
- Seen: the saved session went from 4 trials and "Completed" to no trials and unfinished, with no
  warning, and a reload didn't bring it back. In a sample that had been closed meanwhile, "1 of 4 babies
  kept" became "0 of 4", and the page offered to continue P01, whose condition had been unsealed.
- The timing is tight. It happened when A had the focus for 7 to 24 ms, and not for 38 ms or more. With
  A's processor slowed four times, it happened at 39 and 69 ms, and not at 184 ms. It also happened with
  no switching, in 6 of 6 tries, when A was frozen just after it lost the focus and was later woken.

**2. A closed sample's result changes without a word on its page when a session can't be read.**

- Input: close a sample of 4 kept babies. Cut one session's saved record short, and reload the
  sample's page. (I damaged the record by hand, in IndexedDB.)
- Right: the page that gives the result says that a session is missing from it, as it does for a
  deleted one.
- Seen: "Closed · 3 of 4 babies kept" and "1 of 3 kept babies looked longer", with no notice and no
  count of what's missing. Only Sessions says "1 saved session couldn't be read", and names no sample.

**3. During a trial, Tab can leave the observer's view, and a right click beside it isn't held back.**

README.md says "During a trial or a look, the focus can't leave the observer's view, and a right click
opens no menu", so in both cases the trial should go on undisturbed.

- Input: start a real trial, hold Space, and press Shift+Tab once, or Tab six times.
- Seen: the focus left, and the trial was excluded for good: "Observer's window lost the keyboard."
- Input: in a window of 1920 by 1080, hold Space in a trial, and right-click the margin at (100, 500) or
  below the view at (960, 1000).
- Seen: the `contextmenu` event wasn't prevented, as it is at (960, 300). Headless Chromium draws no
  menu, so I couldn't see whether one then hides the release of Space, which is what the rule is for.

### Gaps that README.md names, for the owner to decide

- **"Put back" tells who shares a condition.** In a full sample of 4, I excluded P01 and P02, and added
  P05. P01 went back and P02 was refused, so P05 has P02's condition. P02's good session is also lost
  for as long as P05 is kept. This is README.md's open question.
- **Without https or localhost, tabs can overfill a sample.** With the browser's locks taken away, six
  windows that started at the same moment in a sample of 4 all got a session, each called P01.
- **A large animation's wait can tell which test picture is up.** With a 4000 by 3000 animated PNG,
  "is starting…" lasted 411 to 442 ms for it, and 348 to 403 ms for the drawing. At 1920 by 1080 the two
  couldn't be told apart. README.md's warning about large animations speaks only of lag.
- **Deleting a session rewrites a closed sample's result,** though nobody can be excluded by then.
  Deleting P01 moved the mean from 50.2% to 54.1%. The page then says "1 deleted", but the question
  beforehand says only "Its trials can't be brought back."
- **An open sample's conditions have no backup,** and `navigator.storage.persisted()` was false, so the
  browser is free to clear them when its disk runs low.
