# Reviews

## 2027-01-08, at 8ae3e08

I tried the built page in Chromium. About 5,000 random steps mixed More, Fewer, skips, going back,
introductions, edits and trials. After each, unless the page was still working it out, a separate
model checked the crowd, the right answer, the chart's ending, whether the answer was in reach, and
the next meetings' marks. They never disagreed, and nothing panicked. I also tried two tabs, Restore
and Undo, a full storage, saved work cut short, a killed browser, shortcuts, resizing, crowds of 24,
and 500,000 meetings. I didn't try two tabs that save within 5 ms, or an earlier version's tab, which
the owner has accepted.

### Bugs

**1. Fewer can throw away most of a story that it could have kept.**

- *Input.* Open The Odd One Out, and take the clerk's rules. Pause, choose 3 horned and 9 plain, and
  start over. Introduce two horned (rule 1). Introduce the third horned to a plain one, and then,
  as "horned, winged", to a plain one eight more times (rule 2). That's 10 lines. Press
  "Fewer horned".
- *Right answer.* Only line 1 goes. That leaves 1 horned, winged, 9 winged and 1 horned, at
  "9 meetings", with the rules used 0, 9 and 0 times. The ticket and README.md say that Fewer keeps
  as much of the place as it can, and "How to play" that it strikes out "only the lines that a
  smaller crowd hasn't the bodies for". Those minutes would be true: I held the same nine meetings
  by hand with 2 horned and 9 plain. It's also what Fewer gives if the two horned meet last.
- *What it did.* It kept line 1 and struck out the other nine. The square had 1 tailed and 10 plain,
  at "1 meeting", with every wing gone. "More horned" brought nothing back.
- *How often.* With the clerk's rules and the opening crowd, I skipped 100 meetings and pressed
  "Fewer horned", 12 times in each of three motions. It kept fewer lines than the smaller crowd could
  have held, in order, 9 times in The Odd One Out (at worst 10 of 25, where 22 could stay), 4 times
  in The Majority (10 of 19, where 18 could), and never in The Division.
- README.md's rule for who goes describes this choice, but it's the programmer's rule, and here it
  goes against the owner's.

**2. After going back and meeting again, the minutes leave out lines that are among the last 240.**
This one is small, since the page does say that they're left out.

- *Input.* In The Seconder, write "When one with a tail meets anyone, the first sheds the tail" and
  then "When anyone meets anyone, the first grows a tail". Pause, choose 1 horned and 1 plain, and
  start over. Skip 100 meetings three times, press line 62, and press "One meeting".
- *Right answer.* The start and lines 1 to 63. README.md says that the minutes list "the last 240
  meetings that changed someone", and this story now has only 63.
- *What it did.* It listed the start, 61, 62 and 63, and said "60 earlier lines are left out", so
  there was no going back to those. Pressing "More plain" then listed all 63.

### For the owner to decide

README.md names each of these, and each could hurt a player.

- **Fewer strikes out lines with no notice and no way back.** This is README.md's open question, and
  would remain once bug 1 is mended. In The Rumor, with the clerk's rule, 1 horned and 8 plain, I
  skipped 100 meetings and pressed "Fewer horned" and then "More horned". The counts were as before,
  but every line and wing was gone, at "12 meetings". Should the page say how many lines went, or
  let the press be taken back?
- **Fewer can leave uses of a rule that the new crowd could never use.** In The Division, with the
  clerk's rules, 2 horned and 2 hoofed, introduce the two hoofed three times, and press
  "Fewer hoofed" twice. No hoofed came, but the rule for hooves says "used 3 times".
- **A square that's left playing takes ever more memory.** With 24 creatures and bug 2's rules,
  500,000 meetings took about 300 MB, and More or Fewer then froze the page for about 3 s, on a busy
  machine. That many would take about nine hours at 10×.
- **Damage to any saved work hides all of it.** With the saved text's last nine characters cut off,
  every motion's rules and stamp were gone. The page says that they're "set aside", but offers no
  way to get them back.
