# A Parliament of Limbs

A logic puzzle about creatures that remember nothing and speak only in limbs. You write rules that
say what two bodies become when they meet. Chance meetings then have to settle a question that
nobody can count, such as whether the horned outnumber the hoofed. A wing is a vote for aye.
(Computer scientists call such rules *population protocols*.)

    stet run --watch    # serves it at http://127.0.0.1:8080
    stet prove          # proves the claims
    stet test           # runs the tests, which need Chromium
    stet release        # writes the site to site/dist

It's written in Stet, whose pages are experimental. It has been tried only in Chromium.

## How to play

1. Pick one of the twelve motions. The clerk has a hint and a solution for each.
2. Write the etiquette. Press a limb to require or forbid it, or to grow or shed it, and drag the
   rules into order. Your work is saved in the browser, and its tabs share it.
3. Watch a crowd in the square, or press two creatures to introduce them. The chart of body types
   shows whether they agree, stall or keep changing their minds. Changing a rule starts them over.
4. Press **Try every crowd**. If a crowd can go wrong, press its seat to see that happen.

## The rules that it keeps

These are **proved**, for any rules that a player could write:

- A meeting changes only its two participants, and the number of creatures never changes
  (`crowd.stet`).
- A meeting uses the first rule that fits the two bodies, either way round. If none fits, nothing
  changes (`rules.stet`).
- An etiquette passes only when each crowd on the trial's list has been tried. For each one,
  whatever meetings have happened, some further meetings bring everyone to the answer for its
  starting counts, and no meeting can then change a vote (`trial.stet`, `settling.stet`). The search
  for those meetings isn't proved. Its result is checked on every call, and it's that check which is
  proved to be enough.
- The judge, which keeps only counts, gets the same counts from a meeting as the square does.
- No meeting changes the right answer. For The Majority, it's aye exactly when more of the starting
  bodies have a horn than a hoof.

These are **only tested**:

- The right answers to the other eleven motions.
- That the trial's list has every crowd of 2 to 12, and that a pass reports how many were tried.
  That's 88, or 82 for The Division, which leaves out the ties.
- That a crowd which is failed really can go wrong, and that its replay gets there. The judge is
  compared with a slow model, on crowds of three.
- Whether an ending is called agreed, stalled or restless.
- That the clerk's rules pass each motion.
- That chance brings every pair together in the square, which is what turns "can always settle"
  into "does settle in the end".
- What the page draws, says and saves.

## What was decided where the brief is silent

- A crowd starts with two kinds: the horned, and either the hoofed or the plain.
- A pass says nothing about crowds larger than 12, or about how long a crowd takes. The square holds
  up to 24, so you can see for yourself.
- If a crowd can reach more than 20,000 different counts of bodies, it's too tangled to judge. The
  trial stops there, and doesn't pass. The square looks ahead through only 400, and says "Debating"
  when it can't tell.
- The chart shows the last 240 changes, and stops soon after nobody can change any more.

## The code

It's all in `site/src`, with each file's tests beside it.

| Part | Files |
|-|-|
| Meetings | `body`, `rules`, `census`, `crowd` |
| Judging | `futures`, `settling`, `judge`, `trial` |
| Puzzles | `motions`, `clerk`, `papers`, `wording` |
| Mingling | `plaza`, `sitting`, `chart`, `stage` |
| State | `workbench`, `square`, `court` |
| Painting | `art`, `brush`, `scenery`, `figures` |
| Views | `app`, and the rest |

The page uses Stet's look, icons, tabs, dialog, tooltips, shortcuts, extra/sortable and extra/undo.
It leaves out extra/data_table, since the map of crowds is a plot with no rows to sort; menus, since
a limb has just three states and a press is quicker; and toasts, since each result has a lasting
place on the page.
