# Reviews

## 2027-01-08, at 8ae3e08

I tried the built page in Chromium. About 5,000 random steps mixed More, Fewer, skips, going back,
introductions, edits and trials. After each, unless the page was still working it out, a separate
model checked the crowd, the right answer, the chart's ending, whether the answer was in reach, and
the next meetings' marks. They never disagreed, and nothing panicked. I also tried two tabs, Restore
and Undo, a full storage, saved work cut short, a killed browser, shortcuts, resizing, crowds of 24,
and 500,000 meetings. I didn't try two tabs that save within 5 ms, or an earlier version's tab, which
the owner has accepted.

### Bugs

**1. Fewer can throw away most of a story that it could have kept.**

- *Input.* Open The Odd One Out, and take the clerk's rules. Pause, choose 3 horned and 9 plain, and
  start over. Introduce two horned (rule 1). Introduce the third horned to a plain one, and then,
  as "horned, winged", to a plain one eight more times (rule 2). That's 10 lines. Press
  "Fewer horned".
- *Right answer.* Only line 1 goes. That leaves 1 horned, winged, 9 winged and 1 horned, at
  "9 meetings", with the rules used 0, 9 and 0 times. The ticket and README.md say that Fewer keeps
  as much of the place as it can, and "How to play" that it strikes out "only the lines that a
  smaller crowd hasn't the bodies for". Those minutes would be true: I held the same nine meetings
  by hand with 2 horned and 9 plain. It's also what Fewer gives if the two horned meet last.
- *What it did.* It kept line 1 and struck out the other nine. The square had 1 tailed and 10 plain,
  at "1 meeting", with every wing gone. "More horned" brought nothing back.
- *How often.* With the clerk's rules and the opening crowd, I skipped 100 meetings and pressed
  "Fewer horned", 12 times in each of three motions. It kept fewer lines than the smaller crowd could
  have held, in order, 9 times in The Odd One Out (at worst 10 of 25, where 22 could stay), 4 times
  in The Majority (10 of 19, where 18 could), and never in The Division.
- README.md's rule for who goes describes this choice, but it's the programmer's rule, and here it
  goes against the owner's.

**2. After going back and meeting again, the minutes leave out lines that are among the last 240.**
This one is small, since the page does say that they're left out.

- *Input.* In The Seconder, write "When one with a tail meets anyone, the first sheds the tail" and
  then "When anyone meets anyone, the first grows a tail". Pause, choose 1 horned and 1 plain, and
  start over. Skip 100 meetings three times, press line 62, and press "One meeting".
- *Right answer.* The start and lines 1 to 63. README.md says that the minutes list "the last 240
  meetings that changed someone", and this story now has only 63.
- *What it did.* It listed the start, 61, 62 and 63, and said "60 earlier lines are left out", so
  there was no going back to those. Pressing "More plain" then listed all 63.

### For the owner to decide

README.md names each of these, and each could hurt a player.

- **Fewer strikes out lines with no notice and no way back.** This is README.md's open question, and
  would remain once bug 1 is mended. In The Rumor, with the clerk's rule, 1 horned and 8 plain, I
  skipped 100 meetings and pressed "Fewer horned" and then "More horned". The counts were as before,
  but every line and wing was gone, at "12 meetings". Should the page say how many lines went, or
  let the press be taken back?
- **Fewer can leave uses of a rule that the new crowd could never use.** In The Division, with the
  clerk's rules, 2 horned and 2 hoofed, introduce the two hoofed three times, and press
  "Fewer hoofed" twice. No hoofed came, but the rule for hooves says "used 3 times".
- **A square that's left playing takes ever more memory.** With 24 creatures and bug 2's rules,
  500,000 meetings took about 300 MB, and More or Fewer then froze the page for about 3 s, on a busy
  machine. That many would take about nine hours at 10×.
- **Damage to any saved work hides all of it.** With the saved text's last nine characters cut off,
  every motion's rules and stamp were gone. The page says that they're "set aside", but offers no
  way to get them back.

## 2027-01-08, a second review, at 178805b

I tried the built page in Chromium, where the review above hadn't looked. The code is the same, so
that review's findings stand. These found nothing wrong, and nothing panicked:

- *The trial.* I gave it 193 drawn sets of rules. A separate model agreed with all 4,621 seats that
  I checked, in crowds of up to 12 with at most 2,500 censuses, and 386 replays came to their seat's
  ending. The slowest trial took 27 s, on a busy machine. The clerk's rules passed every motion, and
  settled crowds of up to 24 rightly, apart from The Division's ties, which the note warns of.
- *Timing.* About 1,000 presses of More, Fewer, skips, lines and next meetings, half of them while
  the page was still working out the futures. I checked those only for a panic. I also pressed old
  lines at 10×, held Enter down on a next meeting, and changed motion during a trial.
- *Input.* Dragging rules by mouse and by finger, Undo during a drag, pressing each of 24 creatures
  on a desktop and a phone, the minutes by keyboard, and shortcuts while the help is open.
- *The browser.* Blocked storage, a worker that can't load, a frozen tab, leaving and coming back,
  reduced motion, and 120 rules.

I tried windows from 320 to 1920 pixels wide, which found bug 2. I didn't try another browser or a
screen reader. I have nothing to add to the list above for the owner to decide.

### Bugs

**1. A second introduction by body types can hold a meeting of other bodies than those pressed.**

- *Input.* This is the ticket's case 3, without waiting. In The Majority, with the clerk's rules for
  The Division, pause, choose 2 horned and 2 hoofed, and start over, at 1×. Below the chart, press
  horned, hoofed, horned and hoofed, a quarter of a second apart. The first two take about a second
  to walk to each other, so they haven't met yet.
- *Right answer.* The other horned meets the other hoofed, who are both standing idle. That leaves
  4 plain, with rule 1 used twice, and "Agreed, and right.", as case 3 says, and as it goes with 2 s
  between presses. "How to play" says that pressing two body types tries that meeting. If the page
  can't hold it yet, it should refuse the presses, as "Who could meet next" does.
- *What it did.* It took the presses, and held the second meeting between two plain. The square had
  1 horned, 1 hoofed and 2 plain at "2 meetings", with the rules used 1, 0 and 0 times, and the
  chart said "Debating." The minutes had only line 1, so nothing said who had met. It did so in all
  five tries, by mouse and by keyboard.
- *Also.* It's enough for the third press to come before the first two meet, as it did with half a
  second between presses. The pressed button then changes from horned to plain by itself, and
  pressing hoofed holds a meeting of plain and hoofed, by rule 3.

**2. In some windows, a replay plays with half of the square off the screen.** This one is small.

- *Input.* In a window whose page is 1250 by 800, open The Rule of Three, take the clerk's rules,
  and delete rule 6. Try every crowd, press "Read what went wrong", and then press the seat of
  6 horned and 6 plain.
- *Right answer.* The square comes into view, as it does when that seat is pressed from the top of
  the page. README.md says to "press its seat to see that happen".
- *What it did.* The top 56% of the square stayed above the window, with about half of the
  creatures. Pressing the seat again didn't help, and nor did scrolling up 500 pixels. From the foot
  of the page, "Watch it go wrong" showed only 44% to 62% of the square, in five windows from 1181
  by 780 to 1250 by 800. It showed all of it at 1280 by 780.
