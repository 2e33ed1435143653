# Reviews

## 2027-01-09, of 39144c3

One bug, a small one. I found no wrong range, likely day or verdict. Below, the team's rules are the
usual ones, the year is 2025, and counts are written A/B, on two branches of 50 buds each.

### What I tried

All of it was on the built page, in Chromium.

- 480 drawn seasons under four sets of rules, against a separate model of README.md's rules: the CSV's
  ranges, the number of questions, and the likely days on screen, in the copied text and in the CSV.
  Their 40 proposals agreed too, though none came out "Recommended".
- 180 drawn seasons merged, keeping mine or taking theirs, then merged again and undone.
- Odd counts and years, double clicks, four languages and time zones, files that are cut short or
  repeat an id, a full storage, two tabs, and printing to PDF.
- 30 trees of 10 seasons, 2 trees of 50, and 365 visits on 30 branches. No step took over 3 seconds.

### Bug: a printed report loses its last columns when there are many branches

- **Input.** Mark 18 branches of 100 buds. Log 0 on each on Mar 20, 3 on the first alone on Mar 24 with
  the note "rain, left early", and 90 on each on Mar 27. Print the Season report on A4.
- **Right answer.** The whole table of visits. README.md says that the printout fits a sheet's width,
  and no form limits the branches.
- **What it did.** The table runs off the sheet, with no warning. Finding is cut mid-word, and the Note
  column is gone. With nothing skipped, 20 branches fit, and 24 lose Finding, Note and part of Open.
  The ranges and the uncertainty still print.

### For the owner to decide

Each of these follows a rule or a limit in README.md, or isn't covered there, and could hurt someone.

1. **A missed peak can still condemn a tree, in one case with no note.** Elder counts 0/0, 4/4, 35/35
   and 45/45 on Mar 23, Mar 25, Mar 30 and Apr 1. Young counts 0/0 and 4/4 on the first two days, 48 on A
   alone on Mar 31, and 25/20, 25/25 and 10/10 on Apr 6, 8 and 10. Its full bloom reads "Possibly missed,
   after Apr 6", though A was at 96% on Mar 31 and had fallen by Apr 6. It's "Not recommended", and
   Succession has no note on a missed peak. If Young's only later visit is 15/15 on Apr 8, the verdict
   is the same, but has the note.
2. **A storm can turn that day's skipped branch into a sure date.** After 10/10 on Mar 27, count 41 on A
   on Mar 28 and skip B. Full bloom is "Not seen by Mar 27". Log a storm that night that lost B, and it's
   "Mar 28", "Known to the day", though B was still on the tree at the visit.
3. **A merge brings back a date that you corrected.** Move a 45/45 visit from Apr 4 to Apr 6, and merge
   an older copy. Full bloom goes back from "Mar 28 – Apr 6" to "Mar 28 – Apr 4". The preview shows the
   change, but only as "1 visit" coming in.
4. **A merge drops a teammate's earlier date for a loss.** I logged B as lost on Apr 4, when I found it.
   They logged it on Mar 28, and counted 30 and 42 on A on Mar 29 and 31. Their loss is left out as
   "already logged", and both visits then say that B was "skipped". Their full bloom was "Mar 30–31",
   and mine stays "Mar 28 – Apr 4".
5. **A proposal can be dropped without a word.** If only the file proposes that Young replace Elder, and
   I have both trees, the preview says "Nothing new" and lists nothing as left out. If only my notebook
   has the proposal, or a tree's place, the question before replacing it names nothing that goes.
6. **Only the report says in print that a tree is made up.** The browser's own Print, on the example's
   Succession or Field notes, gives a verdict or dates with no such mark.
7. **A tab that couldn't save stays unable to, if another tab then saves.** That's so even once there's
   room. Its warning stays, and its changes go at a reload unless they're downloaded.
8. **Two tabs that save at once can lose a visit, with no warning.** I saw it with scripted saves 1 ms
   apart, and not at 14 ms, unless the second tab was kept busy in between.
9. **Still open from the last ticket:** 2/2 on Mar 20 and 45/45 on Mar 27 give "Likely Mar 21" for first
   bloom, where the ticket's rounding gives Mar 20, which is outside the range.

### What's called proved

I made four slips together in a scratch copy, and all 219 claims were still proved: a merge that saves
no shared season, "Keep mine" and "Take theirs" swapped, a new tree that loses its proposal to replace
a tree of mine, and an added tree that's marked as made up. README.md now calls those only tested.

## 2027-01-09, of 69869ce

Two small bugs, both in rare cases. I found no wrong range or verdict, and no saved entry was lost. The
code is as it was in the review above, so its bug and its nine cases stand. Rules, year and counts are
as there, and Elder counts 0/0 on Mar 20, 10/10 on Mar 27 and 45/45 on Apr 4 unless I say otherwise.

### What I tried

I looked where that review didn't, on the built page in Chromium, by mouse and keyboard.

- 300 drawn proposals against a separate model, 139 of them "Recommended": the verdict, each season's
  standing, and the gap in words for 3,496 stages. All agreed.
- About 350 random steps of editing, deleting, Undo, Redo, Back and changing season. After each, the
  screen matched a freshly opened tab's.
- Killing the browser just after a save, three times. A frozen tab, and one brought back by Back, while
  another saved. Undo from inside an open form.
- A report of 60 visits printed in dark mode, where it breaks between sheets. A merge of 12 branches on
  a phone. Odd names, odd addresses, and files saved again by a text editor.
- 300 trees of 3 seasons, merged. The slowest step was the preview, at 4 seconds.

### Bug: a form vanishes with its counts if another tab starts a season and renames the tree

- **Input.** Open Elder in two tabs, with no year in the address, as the list of trees opens it. In the
  first, choose Log a visit, and type Mar 30 and 22 on A. In the second, start the 2027 season, and then
  rename the tree "Elder cherry". Go back to the first.
- **Right answer.** The form is still there, and Save is refused. README.md says of a renamed tree that
  "what was typed stays in view", and it does after the rename alone.
- **What it did.** The form and its counts are gone, with no message, and the tab shows 2027. It's the
  same if the later season comes from a merge.

### Bug: Undo stops after 100 changes

- **Input.** Delete the visit on Apr 4, which asks no question. Save 100 other changes, in one tab and
  with no reload. Press Undo until it's disabled.
- **Right answer.** The visit comes back. README.md says that "Undo lasts until a reload, or until
  another tab saves", and gives no other limit. The owner may prefer to state this one.
- **What it did.** It undid 100 changes, and the visit stayed deleted.

### For the owner to decide

These follow README.md's rules, or aren't covered there. The numbers go on from the list above.

10. **Losing a slow branch gives a sure date, though no flower opened.** Count 42/5 on Mar 27 and Mar 28,
    prune B on Mar 28, and count 42 on A on Mar 29. Full bloom is "Mar 29", "Known to the day". Unlike
    in case 2, B really was gone. The report mentions the smaller sample, but the range isn't widened.
11. **A merge can date a stage by the wrong buds, and the report doesn't say so.** Branches left unnamed
    become "Branch 1" and "Branch 2", so two volunteers' different branches pair. Theirs have 200 buds
    each, and count 42/42 on Mar 29, which is 21%. Merged, that's 84% of mine, and full bloom goes from
    "Mar 28 – Apr 4" to "Mar 28–29". Only the preview says that the buds differ.
12. **Marking a branch late takes away the season's dates.** A storm loses B on Apr 6, and I mark C, with
    50 buds, in its place. First bloom becomes "Mar 27 or earlier", full bloom becomes "Not seen by
    Mar 27", and both likely days go. The form warns only that it "may widen the dates".
13. **A real tree can be "Recommended" on made-up evidence.** Propose a tree of your own to replace the
    example's Old Ferry Cherry. Nothing on your tree's Succession says that the original is made up,
    even on screen.
14. **A teammate's visit can be credited to me.** Hana sends Bo her notebook, he logs a visit on her Elder,
    and she merges his file. That visit reads "Counted by Hana", unless he changed the tree's observer.
15. **Two people who split a tree can't combine their counts.** On Apr 1, I count 45 on A alone, and they
    count 45 on B alone. It's a clash, and either choice leaves a branch skipped. Together they'd show
    full bloom, but one count has to be typed in again.
16. **Smaller things.**
    - A storm and a later pruning can both lose B. The report then says twice that a branch was taken.
    - "Correct the count" on tomorrow's visit, as a file may bring, is refused until that day.
    - A hand-edited file with "visits" misspelled is taken, with that season empty and no warning.
    - The page at /index.html says only "There's nothing at this address.", with no link to the notebook.
    - On a screen of 320 by 568, the last change's Undo button covers the next visit form's Save for a
      few seconds. It didn't at 360 by 640 or larger.
