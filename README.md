# A Parliament of Limbs

This is a logic puzzle for the browser, about creatures that remember nothing and speak only in
limbs. You write rules that say what two bodies become when they meet. Chance meetings then have to
settle a question that nobody can count, such as whether the horned outnumber the hoofed. A wing is
a vote for aye, and no wing is a vote for nay. Computer scientists call such rules *population
protocols*.

## Running it and playing it

The page is written in Stet, whose pages are experimental, and has been tried only in Chromium.

    stet run --watch    # serves it at http://127.0.0.1:8080
    stet prove          # proves the claims
    stet test           # runs the tests, which need Chromium
    stet release        # writes the site to site/dist

There are twelve puzzles, called *motions*. For each, you write your rules in the editor, watch a
crowd follow them in the *square*, and put them to a *trial* of every small crowd. A first visit
opens on The Rumor, in which everyone should grow a wing exactly when at least one came horned.

1. Read the draft rule: "When one with a horn meets anyone, the second grows a wing."
2. Press **Try every crowd**. The trial says "Not passed", and "11 of the 88 crowds tried can go
   wrong, starting with 1 horned and 1 plain."
3. Press **Read what went wrong**. The *minutes*, which list the crowd's meetings, show that the
   plain one grew a wing at meeting 1, and the horned one didn't. The chart says "Stalled." A lone
   horned creature tells everyone else, but nobody ever tells it.
4. In the first row of rule 1, under "grows or sheds", press the wing once. The rule now reads "When
   one with a horn meets anyone, both grow a wing."
5. Press **Try every crowd** again. It says "Passed!", and "88 crowds were tried, and every one
   settles on the right answer." The motion is stamped "Passed with 1 rule".

In later motions you'll add rules, press limbs to require or forbid them, and drag the rules into
order. The clerk has a hint and a solution for each, and once you've passed you can try for fewer
rules. To find out why rules fail, press a crowd's seat in the trial to watch it, go back to a line
of the minutes, and try another meeting from there. **How to play**, at the top of the page,
explains each control and lists the keys.

## What is proved, and what is only tested

The proofs hold for any rules that a player could write. Each paragraph here names the files that
have a subject's claims, and says what's proved and what's only tested. The rules themselves are in
the next section.

**Meetings** (`rules`, `crowd`, `sitting`, `motions`). It's proved that a meeting changes only its
two creatures, as the first rule that fits says, and never the size of the crowd or its right
answer. It's counted only when the crowd has its two bodies, and adds a use to just that rule, even
when Fewer holds it again. The right answer is proved to be the motion's condition on the starting
bodies, and the editor's "never applies" to be exact. That each motion's words mean its condition is
only tested, against answers worked out by hand. So is that any run of meetings can happen, which is
what turns "can always settle" into "does settle in the end": a skip has every run of three in
crowds of up to five, and a crowd of any size that walks holds the same meetings as a skip.

**Introductions** (`appointment`). It's proved that a pick or a waiting introduction, when it's
brought up to date, keeps the body types and creatures that were pressed, and is dropped only when
nobody could keep it. That this is done after every meeting, through play, pauses, steps and skips,
is only tested.

**The trial** (`trial`, `settling`, `motions`, `sitting`). It's proved that a pass has a tick for
each crowd that has to be tried, and counts each once. Every tick is deserved, and no meetings in
the square can put that crowd's answer out of reach. The note on untried crowds is proved to name
just those, with the right reason. It's only tested that the clerk's rules pass, that a failed crowd
really can go wrong, what its ending is called, and when it's too tangled. For that, the judge is
compared with a slow model on drawn rules and crowds of two to four, and the two share only the
proved result of one meeting. Replays are tested to reach the ending that their seat names, in
crowds of up to 12 with at most 300 different counts of bodies. The model names that ending for up
to five creatures, and the judge for more.

**The minutes** (`minutes`, `reach`, `meeting`). It's proved that a meeting which changes someone
gets one true line, and that going back to it restores just that crowd. A new meeting strikes out
the later lines and rewrites none, and of the rest, the start and the marked line stay. Once the
page has worked them out, the marks on lines and on next meetings are proved to be exact, and so is
the sentence that says whether the answer is in reach. Each next meeting could be held and has its
true rule and result, and none is missing. It's only tested that none is there twice, that the
recent lines stay or come back as they were, that a marked line which was left out is found again,
and that the minutes give up only past the limit. They're compared with a diary of every meeting,
and their marks with the slow model, in crowds of up to four.

**More and Fewer** (`motions`, `minutes`). It's proved that a press changes just that count by one,
and is refused exactly at the limits. Afterward, the crowd and every line are judged by the new
counts, under the same motion and rules, and no dimmed line is left. The rest is only tested,
including who leaves, how much is kept, and that kept lines show the right rule, bodies and mark.
That's compared with a slow model in crowds of up to four. In crowds of up to 12, Fewer's choice is
compared with every choice of up to nine lines, and with the model for up to 240, and its limit is
tried under the clerk's rules.

**Saved work** (`papers`). It's proved that a stamp counts the shortest pass and keeps the right
rules, and that a pass changes no other stamp and nothing in the editor. An edit is saved only over
the rules that it began from, and changes nothing else. Restoring, several tabs at once, and opening
an earlier version's work are only tested.

**Some things are checked on every call** instead of being proved. The searches for the meetings
that settle a crowd, and for what's in reach, have their results checked, and it's those checks that
are proved to be enough. The minutes check that such a result is for the square's rules, answer and
crowd, and that a lost answer has a marked line to name. The square checks that a meeting is between
two different creatures of its crowd, with any bodies that were pressed. Only a trial that has
passed is recorded as a pass. Saved work is read only if each stamp has as many kept rules as it
says, though they aren't tried again.

**Where the proofs stop.** They're about the logic behind the page. That the page calls it rightly,
and shows and saves its answers, is only tested, and so is the choice of who meets. They don't rule
out a panic or a hang. They show that a pass is deserved, but not that a failure is: a trial that
failed every crowd would keep them all. The page's tests cover what it draws and says, the keyboard,
and windows from a phone's up. After each event, they check that the trial and the square use the
open motion and its present rules. Nothing has been tried with a real screen reader.

## The rules

### Meetings and the square

A crowd starts with two kinds: the horned, and either the hoofed or the plain. Its right answer is
the motion's condition, counted on those starting bodies, whatever limbs come and go.

A meeting changes only its two creatures, and never their number. They become what the first rule
that fits them, either way round, makes of them, and if none fits, nothing changes. The editor says
that a rule never applies exactly when no two bodies would get to use it. Changing a rule starts the
crowd over.

Each couple is drawn from the whole crowd, and waits if one of them is busy. The chart shows whether
they agree, stall or keep changing their minds. It has the last 240 changes, and stops soon after
nobody can change any more.

### Introductions

You introduce two creatures by pressing them in the square, or by pressing their body types below
the chart, which the keyboard can reach. A creature that's pressed in the square comes with whatever
body it then has. A body type that's pressed is exactly the body brought to the meeting, whether the
square is paused or playing. The introduction waits for the creatures that were first found for it,
and if one of them changes meanwhile, another with the pressed body goes instead. At the first
moment that the crowd lacks the bodies, the pick or the meeting is dropped, even if they'd come back
later, and no other takes its place.

### The trial

The trial tries each crowd of 2 to 12 once, and a pass reports how many that was. It's 88, or 82 for
The Division, which leaves out the ties. A crowd gets a tick only if, whatever meetings have
happened, some further ones bring everyone to the right answer for good. A pass needs a tick for
every crowd. It says nothing about other crowds, or about how long a crowd takes.

The square also takes ties and crowds of up to 24, where rules that passed can go wrong. So a note
by the counts marks just the crowds that the trial leaves out, whether or not one has been run. It
says that the crowd is of more than 12, or else that it's a tie in The Division.

A crowd that can reach more than 20,000 different counts of bodies is *too tangled*. The trial stops
there with "No verdict", so such rules can't pass even if they're right. The chart looks as far,
which can take a few seconds, and for such a crowd says "Hard to tell" until at most 400 are left
ahead.

Pressing a seat, or **Watch it go wrong**, plays that crowd, with the same bad luck if it failed.
That brings the whole picture of the square into view, wherever the page was scrolled to, in any
window that's tall enough. **Read what went wrong** gives the smallest failed crowd's story at once.

### The minutes

The minutes list the start, and the last 240 meetings that changed someone. Starting over clears
them, and they aren't saved.

Pressing a line goes back to it, and the arrow keys move between lines. **Back** and **Forward** go
from the line that the crowd's bodies are from, even if meetings that changed nobody have been held
since. Going back pauses the square, and drops a pick, the meetings under way and the rest of a
replay. Each creature gets exactly the body that it had then, with that moment's meeting count,
rules' uses, chart and ending. Later lines are dimmed, and stay until any new meeting strikes them
out, even one that changes nobody. The last 240 are then those of the story as it now stands.

The right answer is *in reach* while some further meetings could bring everyone to it for good. A
line is marked exactly when the answer was in reach before that meeting and not after it, so rules
that get a crowd right get no mark in it. The marked line is listed however old it is. A sentence
says that the answer is in reach, or where it was lost, or that these rules could never get there.
Nothing is marked while the page is still working that out, or if the starting crowd is too tangled.

A paused square lists who could meet next, and marks the meetings that would lose the answer. Each
pair of body types is there once, or both ways round if either creature would end up differently,
even when the counts wouldn't. One that's pressed is walked to like an introduction, and held that
way round. While any couple is on its way, the list takes no presses, since the crowd may be about
to change.

### More and Fewer

A press changes that kind's count by one, up to 12 of each kind and down to 2 in all. All that's
judged follows the new counts, as does **Start over**. A playing square starts over, and a crowd in
which nobody has met forms its opening ring again. Neither these presses nor going back changes any
rule, Undo, trial result or stamp.

Otherwise, a paused square keeps as much of its place as it can: the bodies, the lines, the meeting
count and the rules' uses. It drops the dimmed lines, and all that going back drops. More brings in
one who hasn't met anyone, at a clear spot. Fewer sends away the one who came as that kind and kept
that body for longest, or of several the last to come, and takes it out of the chart and every line
too. The rest stay where they stand. The minutes then list the last 240 lines up to that place, and
the line that the new counts mark, even if those had been left out.

True minutes come first, so every meeting that the square counts is one that its starting crowd
could have held, in that order. Fewer keeps the most lines that the smaller crowd can hold, each
between the same two body types as before. Of two ways that keep as many, it takes the one that
keeps the earliest line on which they differ. Where one of a line's two has left, or now has another
body, anyone with the right body stands in. Meetings that changed nobody have no say in the choice,
and each stays exactly when the smaller crowd has its two bodies at that point. Whatever can't stay
is struck out, with no notice and no way back, even by More. That meeting and its rule's use no
longer count, and later meetings' numbers move up.

The search for those lines has a limit of 50 million steps, which took at most 0.9 s when measured.
Each line of the whole story, listed or not, takes a step for each count of bodies that some choice
of the earlier lines leads to, and 100 more the first time that its pair could meet in such a count.
That allows any 240 lines under the clerk's rules in a crowd of up to 12. Past the limit, Fewer
takes the lines in turn, and keeps each that the smaller crowd then has the bodies for.

So that lines can come back, every meeting since the start is noted in memory, which is an accepted
cost. After 100,000 meetings that's about 15 MB, and a press takes about 0.6 s. The first meeting
after going back then takes about 0.4 s, if it brings back lines that were left out.

### Stamps, tabs and saved work

A motion's stamp counts its shortest pass, and keeps exactly the rules that passed that whole trial,
in their order. Only a pass with fewer rules replaces them. While they differ from the editor's,
**Restore my passing rules** puts them back, as one edit like any other, and starts no trial. A
stamp from an earlier version has no rules, until a pass with that many or fewer.

Rules and stamps are saved in the browser, and its tabs share them. Work on one motion never changes
another's rules, stamp or kept rules, or disturbs its square, trial or Undo. Each motion has its own
Undo, until a reload or until another tab changes its rules. A tab that missed another's edit drops
the player's next one, and shows the newer rules instead.

Each tab has its own open motion, which a reload keeps. A new tab begins on the motion that was last
opened in any tab, and a duplicated tab on that of the one it copies. A reload, an edit, and
pressing the motion that's already open don't count as opening it.

Four shortcomings of saved work are accepted:

- If any of it can't be read, all of it is set aside, and the page says so.
- The browser's storage has no lock. If two tabs save within about 5 ms, as when a trial passes in
  one just as a rule is edited in another, one change can be lost, even if they're to different
  motions.
- If the browser is killed within a minute of opening a motion, its next tab may begin on an earlier
  one. The saved work itself comes back.
- A version from before kept rules drops them when it saves, and leaves the stamps. That goes for a
  rollback, and for a tab that's been open since then, so reload those.

## Where things are in the code

Everything is in `site/src`, and the page begins at `app.stet`. The first five parts below are the
logic, which has no state or views.

| Part | Files | What they do |
|-|-|-|
| Meetings | `body`, `rules`, `census`, `crowd`, `meeting` | They say what a meeting does. A *census* is a crowd's counts of bodies. |
| Judging | `futures`, `settling`, `judge`, `reach`, `trial` | They follow every census that a crowd can come to. |
| Puzzles | `motions`, `clerk`, `papers`, `wording` | They hold the motions, their words and the saved work. |
| Mingling | `plaza`, `appointment`, `sitting`, `chart`, `stage` | They decide who meets, and where. A *sitting* is one crowd's time in the square. |
| Minutes | `minutes`, `line`, `story`, `salvage` | They keep some lines in full, and the *story* of every meeting in brief. `salvage` is Fewer's search. |
| State | `workbench`, `square`, `outlook`, `court` | They hold the rules being edited, the crowd, its futures and the trial. |
| Painting | `art`, `brush`, `scenery`, `figures` | They draw on the canvas. |
| Views | `app`, and the rest | They lay out the page. |

A file's tests are beside it, in a `.tests` file of the same name. Subjects that span several files
have their own: `introductions`, `next_meetings`, `more_and_fewer`, `restoring` and `several_tabs`
test the page, and `replay` and `shifting` the logic. What tests share is in `helpers`,
`minutes_helpers` and `sample_rules`. The slow models, in `slow_model.tests`, `minutes.tests` and
`shifting.tests`, and the spec functions repeat the code on purpose, so never merge them with it.

The page uses Stet's look, icons, tabs, dialog, tooltips, shortcuts, list_keys, extra/sortable and
extra/undo. It leaves out extra/data_table, since the map of crowds is a plot, and the minutes are
buttons in a fixed order, with nothing to sort or filter. It has no menus, since a limb has just
three states and a press is quicker, and no toasts, since each result has a lasting place.
