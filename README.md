# Blossom Observer's Season Report

This page is a field notebook for volunteers who watch cherry trees for a forecasting team. They
can't visit daily, so it turns their irregular visits into honest ranges of dates for first bloom
and full bloom. It also checks whether a young tree can succeed an old one. It runs in the browser,
with no server, and is written in Stet, whose pages are experimental.

## Getting started

    stet run --watch    # serves the page, with Node 22.15 or later
    stet test           # runs the tests, some of which need Chromium
    stet prove          # proves the claims
    stet release        # writes the site to site/dist, to be served at the top of a site

The page opens on a made-up example. Answer the old tree's question about April 5, and watch the
verdict under **Succession** change. Then date a season of your own:

1. Choose **Start my own notebook**, clear the example, and add your first tree.
2. Choose **Start a season**. Type 2025 as its year, and mark two branches, A and B, with 50 buds
   each.
3. Choose **Log a visit** for each of these days, and type the open flowers on each branch.

   | Date         | A  | B  |
   |--------------|----|----|
   | Mar 20, 2025 | 0  | 0  |
   | Mar 27, 2025 | 10 | 10 |
   | Apr 4, 2025  | 45 | 45 |

First bloom now reads "Mar 21–27", since no flower was open on Mar 20, and 20 were on Mar 27. Full
bloom reads "Mar 28 – Apr 4", since 20% of the buds were open on Mar 27, and 90% on Apr 4. Under
those ranges are the likely days, Mar 22 and Apr 3.

In a real season, log any storm or pruning too, and answer the page's questions. Then print, copy or
download the **Season report**, which states its uncertainty. To compare two trees, propose the
young one as the other's replacement, and open **Succession**.

## What is proved, and what is only tested

The proofs cover how visits become ranges, likely days, questions and verdicts, and that an edit or
a merge leaves your other entries alone. In the rules below, a point that ends with "(Proved.)" is
proved as a whole, for every input. Where only a part is proved, the point says which. **Everything
else is only tested.**

The proofs stop at these places:

- They cover the rules, and not the page around them. It's only tested that a form passes on what
  you typed, that a merge gets the choices you made, that each change is saved, and that the screen
  shows the right answer. So are the wording, the report and its CSV, the chart, the drawings, and
  finding today's date in the observer's time zone.
- They're about one change at a time, so all that two tabs do together is only tested.
- They're about calls that return. Arithmetic is checked at run time, and an overflow ends the call.
  That would take some 10^16 buds.

In the tests, generated seasons check that each range holds the true date, while counts rise and
once one is seen to fall. Three plain models, which share no logic with the rules, check a season's
ranges, doubts, likely days and questions (rules/sheet.tests), which tree each proposal is for
(rules/notebook.tests), and each merged season (rules/merge_model.tests).

## The rules

A sentence in bold must always hold. A subject's known limits come at its end.

### Seasons and visits

- A season is a calendar year, so it can't span New Year. It has at most one visit a day. (Proved.)
- A season can be started up to a year ahead.
- No form logs a new visit, a storm or a pruning for a day after today. (Proved.)
- A count never exceeds its branch's buds, whichever of the two is edited, and no branch is counted
  after the day that it was lost. A season takes any visit, storm or pruning that fits it. (Proved.)
- Saving or deleting a visit, storm, pruning or branch leaves the season's other entries alone.
  Starting or deleting a season leaves the other seasons. (Proved.)
- However a notebook numbers its entries, adding a tree or a file's trees never crashes, and nor
  does numbering a new branch, storm or pruning. A new one never gets a number that's in use.
  (Proved.)

### Skipped, lost and late branches

- A visit's totals are the sums over the branches in its sample. A branch that it skipped is in the
  sample, and is unknown rather than zero. One that a storm or pruning took leaves the sample from
  that day, unless that day's visit counted it. (Proved.)
- The report mentions both skipped and lost branches.
- A branch is *late* exactly when its season had visits as it was first saved, and no later edit
  changes that. It joins the sample at its earliest count, so earlier visits didn't skip it.
  (Proved.)
- A late branch's form says that it's late, and those earlier visits show it as "not yet marked".
  Once it's lost, it reads "lost" from that day, even if it was never counted.
- **Marking a branch changes no range, likely day, question or verdict until it's counted.** The
  part that's proved is that it changes no visit's totals.
- A file keeps which branches are late. An older file that doesn't say has none.

A branch that's skipped on the day it's lost counts as already gone, which can give a sure date. A
storm and a pruning can both lose one branch, and the report then says so twice.

### Stages and their ranges

- First bloom is 5 open flowers on the marked branches, and full bloom is 80% of their buds.
  **Team's rules** changes both numbers.
- A stage is reached exactly when the open flowers meet its number, with a share rounded up to a
  whole flower. Full bloom counts as first bloom too. A visit decides a stage exactly when its
  skipped buds couldn't have changed the answer. (Proved.)
- A stage that was reached is dated after the last earlier visit that fell short, and no later than
  the first that reached it. So a short visit after the petals fall doesn't move it. A stage that
  wasn't reached is dated after the last visit that counts as short. (Proved.)
- Each end of a range is a real visit, or is left open. A range is never backward, and never rules
  out a day that agrees with every visit. Full bloom's range never ends before first bloom's.
  (Proved.)

### A doubtful range

Losing a slow branch, or counting a late one, can carry a tree past a stage though no flower opened.

- A range with both ends is *doubtful* if the branches in both of its visits' samples wouldn't give
  it by themselves. That is, on those alone, the earlier visit isn't short or the later hasn't
  reached the stage, or there are none.
- A range with both ends is always doubtful unless a flower was seen to open in it, on a branch that
  both of its visits counted. One with an open end never is. (Proved.)
- A doubtful range keeps its dates, but its card says "Doubtful" in place of its width. The report's
  uncertainty, the copied text and the CSV say "Full bloom is doubtful, since the marked branches
  changed between Mar 28 and Mar 29."

A doubtful range isn't widened, so the true day may lie outside it. The rule only looks at the two
visits at a range's ends, so a range that isn't doubtful may still owe its dates to a change of
branches. Say that you count 39 and 5 on two branches of 50 buds, prune the second, and count 42 on
the first the next day. Full bloom is "Known to the day", though the pruned branch may well have
held it back.

### A missed peak

Volunteers easily miss a peak, and counts can't settle whether they did.

- A season's *highest visit* has the most open flowers counted in all, and is the earliest on a tie.
  A stage is *possibly missed* exactly when no visit reached it, and a count ran backward at a visit
  after the highest, whether or not that question is answered. (Proved.)
- Then only visits before the highest count as short of that stage, since the highest may already be
  past the peak. So the range allows the highest visit's day and every later day. (Proved.)
- Nothing on the page calls that visit, or a later one, short of the stage. The range reads
  "Possibly missed, after Mar 25", naming the last short visit, or "Possibly missed" if there is
  none. The CSV and Succession use that open-ended range.
- The report says "may have come and gone" exactly for these stages, and names the highest visit.
  Its method adds how the short visits were chosen only if there is such a stage.

If no count is seen to fall, a missed peak looks like a late one. So does one whose only fall is at
or before the highest visit. And since the highest visit goes by flowers counted, one that skipped a
branch can lose to a later one. The range may then start after the true peak, which can count
against a tree in Succession with no note.

### A likely day

The forecasters' spreadsheets take one date for a stage, so the page works one out, by the team's
rules as they are now.

- A stage has a likely day exactly when its range has both ends, and those two visits counted the
  same branches and skipped none. A branch that's already lost isn't skipped. (Proved.)
- It's the day nearest to where a straight line between the two visits' open flowers meets the
  number that dates the stage, and the later day on a tie. If that's the day of the visit that fell
  short, as with 4 flowers on Mar 20 and 90 on Mar 27, it's the range's first day instead. (Proved.)
- It's always inside its range, and full bloom's is never before first bloom's. (Proved.)
- Field notes and the report show "Likely Apr 3" under the range, and the copied text ends the
  stage's line with it. The CSV's last column, "likely", has the date. A stage that has none shows
  nothing, and its cell is blank. If either stage has one, the report's method ends by saying that
  it's an estimate.
- It changes no range, question or verdict. Succession and a merge's preview show no likely days.

Flowers don't open at a steady rate, so a likely day is only a guess. The stage could have come on
any day in its range.

### Counts that run backward

- A visit is questioned exactly when a count is below that branch's previous count. (Proved.)
- The question is open unless its answer was given for just the drops that it has now. A storm or
  pruning answers it only while one is logged between the two counts of every branch that fell. An
  answer changes no count. (Proved.)

### Succession

- The tolerance is 3 days, and a replacement needs 3 seasons inside it. **Team's rules** changes
  both.
- A young tree is compared with the original that it names, and never with itself. Each year that
  they share counts once. (Proved.)
- A season is *inside* the tolerance exactly when the trees are close enough at both stages,
  whichever days in their ranges were the true ones, and neither has an open question. It's
  *outside* exactly when even the closest days are too far apart at some stage, with or without
  questions. Other seasons count for neither side. **The exception is a stage that's doubtful for
  either tree, which never lets a season count inside, and never puts it outside.** The other stage
  still can put it outside. (Proved.)
- The proposal names each doubtful stage and its tree, since its bar may lie within the band.
- A tree that's still short long after the other reached a stage is outside, even if a storm
  stripped it. Where a stage is outside and either tree's range for it reads "Not seen by", the
  proposal names that tree, stage and year, and says that only a count that falls can show a peak
  between visits. The verdict stands.
- A season with a possibly missed stage never counts inside. Nor does that stage put it outside, if
  the other tree's range allows the highest visit's day or a later one. (Proved.)
- A replacement is "Recommended" exactly when enough seasons are inside, and they outnumber those
  outside. It's "Not recommended" exactly when some season is outside, and no more are inside than
  outside. Any other has "Not enough evidence yet". (Proved.)
- Adding, editing, deleting or taking in trees never passes a proposal to a different tree, and
  withdraws one whose original is missing. (Proved.)

### The made-up example

- Editing a tree or its seasons, or taking it in from a file, never changes whether it's made up.
  Clearing the example leaves every tree that isn't. (Proved.)
- A tree that you start isn't made up, and a file keeps the mark of one that is.
- Clearing the example resets the team's rules, unless you have a tree of your own.
- **No printout gives a made-up tree's dates or verdict without saying so.**
- A made-up tree's report begins its uncertainty with "This is a made-up example, not an
  observation.", on screen, in print, in the copied text and in each CSV row.
- A proposal says "Old Ferry Cherry is a made-up example, not an observation." for each made-up tree
  in it, on screen and in print, and its verdict stands. The part that's proved is that it lists
  just those trees. A made-up tree's Field notes say the same in print, as do its forms for a visit,
  a storm or a pruning.

### Screens and printouts

- The page fits a phone, and a printout fits a sheet's width. That's tested with up to 40 branches.
- With more than 6 branches, each visit prints as a block, with every count under its branch's name.

Where a printout breaks between sheets isn't tested. On the smallest phones, the Undo button can
cover a form's Save for a few seconds. The page isn't at /index.html.

### Saving, Undo and other tabs

- The notebook is kept only in your browser. If the browser can't save, a warning stays until it
  can, and the changes can still be downloaded.
- Deleting a tree or a season, clearing the example and replacing the notebook each ask first, and
  name what goes. A yes removes no tree or season if the notebook has changed since the question.
- Undo goes back up to 100 changes. It lasts until a reload, or until another tab saves, whose work
  it leaves alone.
- A form is refused if what it would overwrite has changed since it opened, or if its tree or one of
  its branches has been renamed. What was typed stays in view.

An open form can still vanish, with what was typed and no message, if another tab starts a later
season and then renames the tree. If two tabs save within a few milliseconds, one save may be lost
with no warning. A tab that couldn't save stays unable to once another tab saves, so download its
changes before you reload. Deleting a visit asks no question, and the question before replacing the
notebook doesn't name a proposal or a place that would go.

### A notebook that can't be read

- A notebook in a file or in the browser can't be read if a count exceeds its buds or is on a lost
  or unmarked branch, if an entry is in the wrong year, or if visits or seasons are out of order or
  repeated. That's checked each time one is read, and such a file is refused.
- Each such notebook in the browser gets its own warning, which isn't printed. The warning offers it
  as a download, exactly as it was saved.
- It's never overwritten, and stays until you choose **Discard it** and confirm. That can't be
  undone, and leaves the notebook that the page shows. The part that's proved is that none is
  deleted without a yes, though not that the yes was about that one.

Another tab that was already unable to save may bring a discarded one back, until that tab is
reloaded.

### Files

**Back up or share** saves the notebook as a file, or takes in another volunteer's. You can merge
that into yours, add its trees beside yours whatever their names, or replace the whole notebook.

- Trees that you add beside yours keep their seasons, and change none of yours. (Proved.)
- A file that can be read is turned down exactly when it has a visit, storm or pruning later than
  tomorrow, or when a storm or pruning lost a branch that its season never marked, or lists one
  twice. The refusal names the earliest such date, and the first tree in the file to have it.
  (Proved.)
- Tomorrow goes by your own calendar, and an empty season is fine in any year. The page offers no
  way to take in a file that's turned down, and can show or merge any other.
- A notebook that's already in the browser is turned down for neither reason, so a wrong clock can't
  lock you out. Its backup is a file, though, and is treated like any other.

A visit that a file dated tomorrow can't be corrected until that day. A hand-edited file with
"visits" misspelled opens with that season empty.

### Merging a teammate's notebook

**Merge into mine** shows a preview first. For each season that would change, that has the visits,
storms and prunings that come in, both ranges before and after, and how many questions will be open.
It lists what's left out and why, and says "Nothing new" if nothing would change. **Merge** saves
just what it showed, and one Undo reverses it. It's refused if another tab has since changed the
team's rules, a paired tree's details or its seasons in the file's years, or how the trees' names
pair up.

- **Merging the same file again, into the same trees with the same choices, changes nothing.**
- **A merge removes or alters no count, note, loss, branch or "Counted by" of yours, except in a
  visit where you chose Take theirs.** Your rules, your trees' details and proposals, and all of an
  unpaired tree stay. (Proved.)
- **Every count in the file ends up on the right tree, day and branch, or the preview says why
  not.** The part that's proved is that the merge works out that place for every count of a paired
  tree, unless the rules below leave out its season or its visit. Saving that season and giving the
  reasons are only tested.
- A merge into a shared season adds no date that the file's season doesn't have, though that may be
  tomorrow. (Proved.)

Trees are paired first.

- A file's tree starts paired with yours of that name, or as new if you have none. If you have one
  and the name repeats on either side, it starts as left out. Whatever you choose afterward, no two
  are paired with one, and no made-up tree takes part. A new tree comes with all its seasons.
  (Proved.)
- Names match ignoring case and outer spaces, which is left to Stet's library. Pairs that you chose
  aren't remembered for the next merge.
- A new tree's proposal follows its original, and is withdrawn if that's left out.

Then each season of a paired tree is merged.

- A year that you lack is copied whole.
- In a shared year, branches pair by name. The plan leaves the season out exactly when they don't
  pair one to one, or a paired branch has over one and a half times as many buds in either notebook
  as in the other. Otherwise your buds stand, and so does which of your branches are late. (Proved.)
- The preview names each branch whose buds differ that much, with both numbers.
- A visit is left out if a count exceeds your buds, or it counts a branch after the day that you
  lost it. Otherwise one on a day that you lack is added. One with just your counts is the same
  visit, and yours takes its note if it has none. Any other is a clash. **Keep mine** leaves theirs
  out and **Take theirs** replaces yours, each with its note and its answer.
- A visit that joins one of your trees keeps its "Counted by" name, or else gets that tree's
  observer in the file. Field notes and the report show the name, but the CSV doesn't. A new tree
  brings its own observer, so its visits gain no name.
- Storms and prunings come after visits, earliest first. One is left out if the merged season later
  counts a branch that it lost. Otherwise it joins yours of that kind and date, keeping your note if
  you have one, or else is added. If you have several such, it joins the first with a note, or else
  the first. It takes no branch that's already lost, and counts as coming in if it adds anything. It
  can't join one of yours that lost an unmarked branch, and is then left out.
- Questions come from the merged counts. An answer stands only where it still fits, and yours wins
  if both do.

Merging has these limits:

- A file can't show what was deleted or moved. So a visit that you deleted comes back if theirs
  still has it, and one that you moved comes back on its old day. The same goes for a storm, a
  pruning, a note or an answer.
- Different branches with the same name and similar buds still pair. Unnamed ones are all "Branch
  1", "Branch 2" and so on, so give yours names that the team agrees on. Their counts are read
  against your buds, so 42 of their 75, which is 56%, becomes 84% of your 50.
- A merge keeps your date for a loss, even if a teammate's is earlier, so their visits in between
  count as having skipped that branch.
- Two people's counts for one day are a clash, even on different branches, and can't be combined.
- A teammate's visit is credited to you if they logged it in a copy of your notebook, and didn't
  change the tree's observer.
- A merge ignores, without a word, a proposal between two trees that you already have.

## The code

The code is in site/src/.

- rules/ has the rules, with no vars or views. season.stet keeps a season sound, and bloom.stet
  dates its stages, in the shapes that bracket.stet lists. doubt.stet finds the doubtful ranges, and
  intake.stet has the checks that are only for files.
- For a merge, rules/pairing.stet has the choices, incoming.stet pairs the branches,
  season_merge.stet merges one season, and merge.stet the whole notebook.
- words/ turns the rules' answers into sentences, and views/ draws them.
- store.stet saves each change, once rules/seen.stet finds that what it's about is still as the
  person saw it. unreadable.stet keeps the notebooks that can't be read.
- The claims on forms and on storage are in app.stet, and the others are in rules/.
- The tests share their data in fixtures.tests, and their ways to drive the page in
  views/driving.tests.

The page uses Stet's look, data tables, dialogs, toasts, tabs, menus, tooltips, file button, icons
and undo. The chart is plain SVG, since this copy of Stet has no part for one, and it fits a phone
without extra/zoomable. A few dozen trees or branches suit a select or checkboxes better than a
combobox, and there are too few commands to need widgets/shortcuts. A merge's preview leaves
extra/diff_view, which compares documents and code, since it has ranges and choices to show.
