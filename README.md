# A Parliament of Limbs

A logic puzzle about creatures that remember nothing and speak only in limbs. You write rules that
say what two bodies become when they meet. Chance meetings then have to settle a question that
nobody can count, such as whether the horned outnumber the hoofed. A wing is a vote for aye.
(Computer scientists call such rules *population protocols*.)

    stet run --watch    # serves it at http://127.0.0.1:8080
    stet prove          # proves the claims
    stet test           # runs the tests, which need Chromium
    stet release        # writes the site to site/dist

It's written in Stet, whose pages are experimental. It has been tried only in Chromium.

## What the owner decided

- **A stamp keeps the rules that earned it,** in their order: exactly those that passed the motion's
  whole trial, and as many as the stamp says. Only a pass with fewer rules replaces them. While they
  differ from the editor's, **Restore my passing rules** puts them back, as one edit like any other,
  and starts no trial. A stamp from an earlier version has none, until a pass with that many rules
  or fewer. Undo itself ends at a reload.
- **The square marks the crowds that the trial doesn't try,** and no others. It takes ties and crowds
  of up to 24, where rules that passed can go wrong. So a note by the counts says when a crowd is of
  more than 12, or else is a tie in The Division, whether or not a trial has been run.
- **Each tab has its own open motion.** A reload keeps it, and doesn't count as opening it. A new tab
  begins on the motion that was last opened in any tab. Rules and stamps are shared, but work on one
  motion never changes another's rules, stamp or kept rules, or disturbs its square, trial or Undo.
- **Rules that are too tangled can't pass,** even if they're right. Past the limit of 20,000, they
  get "No verdict".
- **The minutes are true.** They list the start, and the last 240 meetings that changed someone.
  Going back to a line pauses the square, and gives each creature exactly the body that it had then,
  with that moment's meeting count, rules' uses, chart and ending. The crowd is still judged by its
  starting counts, and no rule, Undo, trial result or stamp changes. Later lines stay until a new
  meeting is held, and then the last 240 are those of the story as it now stands. Starting over
  clears the minutes, and they aren't saved.
- **A line is marked exactly when the right answer was in reach before that meeting and not after
  it.** It's in reach while some further meetings could bring everyone to it for good. So rules that
  passed never get a mark in a crowd that was tried. The marked line always stays. If the starting
  crowd is past the limit of 20,000, nothing is marked.
- **A paused square lists who could meet next:** each pair of body types once, or both ways round if
  that changes the result. Those that would lose the right answer are marked.
- **More and Fewer keep as much of a paused square's place as they can:** the bodies, the lines of
  the minutes, the meeting count and the rules' uses. More brings in one who hasn't met anyone, and
  Fewer sends away one who came as that kind, from the chart and every line too. All that's judged
  follows the new counts, as does Start over. Meetings under way, the rest of a replay, a pick and
  dimmed lines are dropped. While the square is playing, they start it over.
- **True minutes come first.** A line that the smaller crowd can't keep is struck out, with no
  notice and no way back. That meeting and its rule's use no longer count, and later meetings'
  numbers move up. More doesn't bring it back.
- **Fewer keeps the most lines that the smaller crowd can hold,** in their order, each between the
  same two body types as before. Of two ways that keep as many, it takes the one that keeps the
  earliest line on which they differ. Where working that out would take more than about a second, it
  uses a simpler rule. The limit is given below.
- **Every meeting that the square counts is one that its starting crowd could have held,** in that
  order. So after Fewer, a meeting that changed nobody stays exactly when the smaller crowd has its
  two bodies at that point of the kept story. Such meetings have no say in which lines are kept.
- **A press of More or Fewer changes that kind's count by one,** and not the other's, up to 12 of
  each and down to 2 in all. It changes no rule, Undo, trial result or stamp.
- **A body type that's pressed is exactly the body brought to that meeting,** whether the square is
  paused or playing. Once nobody has it, the pick or the meeting is dropped, and no other takes its
  place. A creature that's pressed in the square comes with whatever body it then has.
- **A replay brings the whole picture of the square into view,** from a seat or from **Watch it go
  wrong**, wherever the page was scrolled to, in any window that's tall enough for it.
- **The three limits of the browser's storage,** which are listed below, are accepted. So are the
  memory that a long sitting takes, and that damaged saved work is all set aside.

## How to play

1. Pick one of the twelve motions. The clerk has a hint and a solution for each.
2. Write the etiquette. Press a limb to require or forbid it, or to grow or shed it, and drag the
   rules into order. Your work is saved in the browser, and its tabs share it.
3. Watch a crowd in the square. The chart of body types shows whether they agree, stall or keep
   changing their minds. To introduce two creatures, press them, or their body types below the
   chart, which the keyboard can reach. Changing a rule starts them over.
4. Press **Try every crowd**. If a crowd can go wrong, press its seat to see that happen, or
   **Read what went wrong** to have the smallest one's whole story at once.
5. Read **The minutes**, which flag the meeting that lost the right answer. Press a line, or **Back**
   and **Forward**, to return to it. Then press one of the meetings that could come next, to try
   another way. The arrow keys move between lines. While the square is paused, **More** and
   **Fewer** keep your place, and Fewer strikes out as few lines as it can, for good, within the
   limit given below.
6. Once you've passed, try for fewer rules. **Restore my passing rules**, below the list, brings
   back your shortest pass.

## The rules that it keeps

These are **proved**, for any rules that a player could write.

*Meetings*

- A meeting changes only its two participants, and never the number of creatures
  (`crowd.stet`, `sitting.stet`).
- The two become what the first rule that fits their bodies, either way round, makes of them. If
  none fits, nothing changes (`rules.stet`, `sitting.stet`).
- A rule is said never to apply exactly when no two bodies would get to use it (`rules.stet`).
- The right answer is the motion's condition, counted on the bodies that the crowd started with. No
  meeting changes it (`motions.stet`, `sitting.stet`).
- A meeting is counted only when the crowd has its two bodies, and adds one use to the rule that
  governs it and to no other. That goes for the meetings that Fewer keeps too (`sitting.stet`).
- When a pick or a waiting introduction is brought up to date, it keeps exactly the body types that
  were pressed, and any creature that was pressed in the square. It's dropped only when nobody could
  keep it (`appointment.stet`). That this is done after every meeting is only tested.

*The trial*

- Rules pass only when each crowd of 2 to 12 has been tried, and each counts once. That's 88, or 82
  for The Division, which leaves out the ties (`motions.stet`, `trial.stet`).
- A crowd gets a tick only if, whatever meetings have happened, some further ones bring everyone to
  the right answer for good. A pass needs a tick for every crowd (`trial.stet`, `settling.stet`).
- A tick holds in the square too: no meetings there can put that crowd's right answer out of reach
  (`crowd.stet`, `sitting.stet`).
- A crowd is called untried exactly when the trial leaves it out. The reason given is its size if
  that's over 12, and otherwise the tie (`motions.stet`).

*Saved work*

- A stamp counts the motion's shortest pass. A pass's rules are kept, in order, exactly when it's the
  first, or is shorter, or is as short as an old stamp that has no rules. It changes no other
  motion's stamp or kept rules, and nothing in the editor (`papers.stet`).
- An edit is saved only over the rules that it began from. It changes no other motion's rules, no
  stamp and no kept rules (`papers.stet`).

*The minutes*

- A meeting that changes someone gets one line, with its rule, its two bodies and the crowd as it
  then is. Going back to that line restores just that crowd, with the same rules and starting counts
  (`minutes.stet`).
- A new meeting strikes out any later lines, and rewrites none. Of the rest, the start and the marked
  line always stay (`minutes.stet`). That the last 240 stay or come back, each as it was, is only
  tested.
- A line or a next meeting is marked exactly when the right answer is in reach before it and not
  after it. So rules that get a crowd right get no mark in it. Nothing is marked while the page is
  still working that out, or if there are too many futures to tell (`reach.stet`, `minutes.stet`).
- Once it's worked out, the minutes say that the answer is in reach exactly when it is. If it isn't,
  they say that it was lost at a marked line, or, if it was out of reach from the start, that these
  rules can never get there (`minutes.stet`).
- Each meeting under "Who could meet next" could be held, and has its true rule and result. Nothing
  that two creatures could do to each other is missing (`meeting.stet`). That none is there twice is
  only tested.

*More and Fewer*

- A press changes that kind's count by one, and not the other's. It's refused exactly when that would
  leave a kind outside 0 to 12, or fewer than 2 in all (`motions.stet`).
- When a paused square keeps its place, the crowd and every line are judged by the new starting
  counts, under the same motion and rules, and no dimmed line is left. So rules that get the new
  crowd right get no mark in it (`minutes.stet`).
- The rest is only tested: how much is kept, that the one who leaves came as that kind, and that the
  kept lines show the right rule, bodies and mark.

**Where the proofs stop.** They're about the logic behind the page. That the page calls it rightly,
and shows and saves its answers, is only tested, and so is the choice of who meets. They don't rule
out a panic or a hang. They show that a pass is deserved, but not that a failure is: a trial that
failed every crowd would keep them all.

These are **checked at run time**, on every call:

- The search for the meetings that settle a crowd isn't proved. Its result is checked, and it's that
  check which is proved to be enough.
- The same goes for the searches that find what's in reach. The minutes also check that the result
  is for the square's rules, answer and crowd, and that a lost answer has a marked line to name.
- Only a trial that has passed is recorded as a pass.
- Saved work is read only if each stamp's kept rules are as many as it says. They aren't tried again.
- A meeting in the square is between two different creatures of the crowd, who have any body types
  that were pressed for it.

These are **only tested**:

- That a crowd which is failed really can go wrong, whether its ending is called agreed, stalled or
  restless, and when a crowd is too tangled. The judge is compared with a slow model, on drawn rules
  and crowds of two to four. The two share only the proved result of one meeting (`judge.tests`,
  `slow_model.tests`).
- That a failure's replay comes to the ending that its seat names. Drawn rules are followed through
  the casting and the plaza, with pauses, steps and skips, in crowds of 2 to 12 that have at most
  300 censuses. The slow model names the ending for up to five creatures, and the judge's own code
  for more (`replay.tests`). Four replays are also followed on the page.
- That each motion's words mean its condition, by answers worked out by hand for crowds of 12.
- That the clerk's rules pass each motion.
- That any run of meetings can happen in the square, which is what turns "can always settle" into
  "does settle in the end". A skip has every run of three in crowds of up to five, and a crowd of
  any size that walks holds the same meetings as a skip (`plaza.tests`, `replay.tests`).
- That the trial and the square always use the open motion and its present rules. Every page test
  checks this after each event.
- When the restore button shows, what it does, and that earlier versions' work opens
  (`restoring.tests`, `workbench.tests`).
- That each tab keeps its motion, square, trial and Undo while another works (`several_tabs.tests`,
  `workbench.tests`).
- That the note fits a phone, moves no count button, and is marked as a status for screen readers
  (`controls.tests`). It hasn't been tried with a real one.
- That the minutes list the last 240 lines, even after going back and meeting again, and find the
  marked one even if it was left out before the futures were known. They're compared with a diary of
  every meeting, and their marks with the slow model, in crowds of up to four (`minutes.tests`,
  `reach.tests`).
- That the minutes give up only past the limit, that going back drops the meetings under way and
  leaves the trial, stamp and Undo alone, and that a pressed meeting is held that way round
  (`minutes_view.tests`, `chart_view.tests`).
- That More and Fewer keep the bodies, lines, chart, meeting count and uses, keep each meeting that
  changed nobody if the crowd has its bodies, and bring back a left-out line that the new counts
  mark. They're compared with a slow model, in crowds of up to four (`shifting.tests`,
  `minutes.tests`).
- That Fewer keeps the most lines, and the earliest of as many. In crowds of up to 12, it's compared
  with every choice of up to nine lines, and with the slow model for up to 240 (`shifting.tests`).
  Its limit is tried against every such crowd under the clerk's rules (`salvage.tests`).
- That More and Fewer drop what was under way, move nobody else, start a playing square over, and
  leave the editor's rules, Undo, the trial and the stamp alone (`minutes_view.tests`,
  `plaza.tests`).
- That a pressed body type stays the pressed one, and that hurried introductions are held or
  dropped, through play, pauses, steps and skips (`chart_view.tests`).
- That a replay brings the whole picture into view, in windows of six widths and three heights
  (`court_view.tests`).
- That the minutes work by keyboard, fit a phone and move no panel, and that only their sentence is
  marked as a status. They haven't been tried with a real screen reader.
- What the page draws, says and saves, including that a pass prints the number of crowds tried.

## What was decided where the brief is silent

- A crowd starts with two kinds: the horned, and either the hoofed or the plain.
- A pass says nothing about crowds larger than 12, or about how long a crowd takes. The square holds
  up to 24, so you can see for yourself.
- If a crowd can reach more than 20,000 different counts of bodies, it's too tangled to judge. The
  trial stops there, and doesn't pass. The chart looks as far, which can take a few seconds. For
  such a crowd it says "Hard to tell", until at most 400 are left ahead.
- Each couple is drawn from the whole crowd, and waits if one of them is busy.
- The chart shows the last 240 changes, and stops soon after nobody can change any more.
- Back and Forward go from the line that the crowd's bodies are from, even if meetings that changed
  nobody have been held since. Such a meeting strikes out later lines, as any other does.
- A next meeting that's pressed is walked to, like an introduction. While any couple is on its way,
  the next meetings take no presses, since the crowd that they describe may be about to change.
- A pair is listed both ways if either creature ends up differently, even when the counts don't.
- Fewer sends away the one of its kind who kept the body that it came with for longest, or of
  several the last to come. The rest stay where they stand, and a newcomer takes a clear spot. If
  nobody has met yet, the crowd forms its opening ring again.
- In a line that's kept, where one of the two has left, or now has another body, anyone with the
  right body stands in.
- **Fewer's search has a limit of 50 million steps.** Each line of the whole story, listed or not,
  takes a step for each count of bodies that some choice of the earlier lines leads to. The first
  time that its pair could meet in such a count takes 100 more. That allows any 240 lines under the
  clerk's rules in a crowd of up to 12, and took at most 0.9 s when measured. Past it, Fewer takes
  the lines in turn, and keeps each that the smaller crowd then has the bodies for.
- After More or Fewer, the minutes list the last 240 lines up to the crowd's place, and the line
  that the new counts mark, even if those had been left out. For that, every meeting since the start
  is noted in memory. After 100,000 meetings that's about 15 MB, and a press takes about 0.6 s.
  The first meeting after going back takes about 0.4 s then, if it brings back left-out lines.
- An introduction by body types waits for the creatures that were first found for it. If one of them
  changes meanwhile, another with the pressed body goes instead. It's dropped at the first moment
  that the crowd lacks its two bodies, even if they'd come back later.
- Each motion has its own Undo, until a reload or until another tab changes its rules.
- A tab that missed another's edit drops the player's next one, and shows the newer rules instead.
- If any of the saved work can't be read, all of it is set aside, and the page says so.
- Neither an edit, nor pressing the motion that's already open, counts as opening it. A duplicated
  tab begins on the motion of the one that it copies.

## Where the browser's storage falls short

- It has no lock. If two tabs save within about 5 ms, as when a trial passes in one just as a rule is
  edited in another, one of those two changes can be lost, even if they're to different motions.
- If the browser is killed within a minute of opening a motion, its next tab may begin on an earlier
  one. The saved work itself comes back.
- A version from before kept rules drops them when it saves, and leaves the stamps. That goes for a
  rollback, and for a tab that's been open since then, so reload those.

## The code

It's all in `site/src`, with each file's tests beside it. `replay.tests` and `shifting.tests` span
several.

| Part | Files |
|-|-|
| Meetings | `body`, `rules`, `census`, `crowd`, `meeting`, `appointment` |
| Judging | `futures`, `settling`, `judge`, `reach`, `trial` |
| Puzzles | `motions`, `clerk`, `papers`, `wording` |
| Mingling | `plaza`, `sitting`, `minutes`, `story`, `salvage`, `chart`, `stage` |
| State | `workbench`, `square`, `outlook`, `court` |
| Painting | `art`, `brush`, `scenery`, `figures` |
| Views | `app`, and the rest |

The page uses Stet's look, icons, tabs, dialog, tooltips, shortcuts, list_keys, extra/sortable and
extra/undo. It leaves out extra/data_table, since the map of crowds is a plot, and the minutes are
buttons in a fixed order, with nothing to sort or filter; menus, since a limb has just three states
and a press is quicker; and toasts, since each result has a lasting place on the page.
