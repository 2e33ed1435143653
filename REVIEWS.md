# Reviews

## 2027-01-09, of 39144c3

One bug, a small one. I found no wrong range, likely day or verdict. Below, the team's rules are the
usual ones, the year is 2025, and counts are written A/B, on two branches of 50 buds each.

### What I tried

All of it was on the built page, in Chromium.

- 480 drawn seasons under four sets of rules, against a separate model of README.md's rules: the CSV's
  ranges, the number of questions, and the likely days on screen, in the copied text and in the CSV.
  Their 40 proposals agreed too, though none came out "Recommended".
- 180 drawn seasons merged, keeping mine or taking theirs, then merged again and undone.
- Odd counts and years, double clicks, four languages and time zones, files that are cut short or
  repeat an id, a full storage, two tabs, and printing to PDF.
- 30 trees of 10 seasons, 2 trees of 50, and 365 visits on 30 branches. No step took over 3 seconds.

### Bug: a printed report loses its last columns when there are many branches

- **Input.** Mark 18 branches of 100 buds. Log 0 on each on Mar 20, 3 on the first alone on Mar 24 with
  the note "rain, left early", and 90 on each on Mar 27. Print the Season report on A4.
- **Right answer.** The whole table of visits. README.md says that the printout fits a sheet's width,
  and no form limits the branches.
- **What it did.** The table runs off the sheet, with no warning. Finding is cut mid-word, and the Note
  column is gone. With nothing skipped, 20 branches fit, and 24 lose Finding, Note and part of Open.
  The ranges and the uncertainty still print.

### For the owner to decide

Each of these follows a rule or a limit in README.md, or isn't covered there, and could hurt someone.

1. **A missed peak can still condemn a tree, in one case with no note.** Elder counts 0/0, 4/4, 35/35
   and 45/45 on Mar 23, Mar 25, Mar 30 and Apr 1. Young counts 0/0 and 4/4 on the first two days, 48 on A
   alone on Mar 31, and 25/20, 25/25 and 10/10 on Apr 6, 8 and 10. Its full bloom reads "Possibly missed,
   after Apr 6", though A was at 96% on Mar 31 and had fallen by Apr 6. It's "Not recommended", and
   Succession has no note on a missed peak. If Young's only later visit is 15/15 on Apr 8, the verdict
   is the same, but has the note.
2. **A storm can turn that day's skipped branch into a sure date.** After 10/10 on Mar 27, count 41 on A
   on Mar 28 and skip B. Full bloom is "Not seen by Mar 27". Log a storm that night that lost B, and it's
   "Mar 28", "Known to the day", though B was still on the tree at the visit.
3. **A merge brings back a date that you corrected.** Move a 45/45 visit from Apr 4 to Apr 6, and merge
   an older copy. Full bloom goes back from "Mar 28 – Apr 6" to "Mar 28 – Apr 4". The preview shows the
   change, but only as "1 visit" coming in.
4. **A merge drops a teammate's earlier date for a loss.** I logged B as lost on Apr 4, when I found it.
   They logged it on Mar 28, and counted 30 and 42 on A on Mar 29 and 31. Their loss is left out as
   "already logged", and both visits then say that B was "skipped". Their full bloom was "Mar 30–31",
   and mine stays "Mar 28 – Apr 4".
5. **A proposal can be dropped without a word.** If only the file proposes that Young replace Elder, and
   I have both trees, the preview says "Nothing new" and lists nothing as left out. If only my notebook
   has the proposal, or a tree's place, the question before replacing it names nothing that goes.
6. **Only the report says in print that a tree is made up.** The browser's own Print, on the example's
   Succession or Field notes, gives a verdict or dates with no such mark.
7. **A tab that couldn't save stays unable to, if another tab then saves.** That's so even once there's
   room. Its warning stays, and its changes go at a reload unless they're downloaded.
8. **Two tabs that save at once can lose a visit, with no warning.** I saw it with scripted saves 1 ms
   apart, and not at 14 ms, unless the second tab was kept busy in between.
9. **Still open from the last ticket:** 2/2 on Mar 20 and 45/45 on Mar 27 give "Likely Mar 21" for first
   bloom, where the ticket's rounding gives Mar 20, which is outside the range.

### What's called proved

I made four slips together in a scratch copy, and all 219 claims were still proved: a merge that saves
no shared season, "Keep mine" and "Take theirs" swapped, a new tree that loses its proposal to replace
a tree of mine, and an added tree that's marked as made up. README.md now calls those only tested.
