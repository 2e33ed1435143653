# Blossom Observer's Season Report

A field notebook for volunteers who watch cherry trees. It turns irregular visits into honest date
ranges for first bloom and full bloom, and checks whether a young tree can succeed an old one. It
runs in the browser, with no server. It's written in Stet, whose pages are experimental.

    stet run --watch    # serves the page, with Node 22.15 or later
    stet test           # runs the tests, some of which need Chromium
    stet prove          # proves the claims
    stet release        # writes the site to site/dist, to be served at the top of a site

## Using it

The page opens on a made-up example. Answer the old tree's question about April 5, and watch the
verdict under **Succession** change. Then choose **Start my own notebook**. An example tree's report
begins its uncertainty with "This is a made-up example, not an observation.", on screen, in print, in
the copied text and in each CSV row. That holds after the tree is renamed or passed on in a file.

A proposal says "Old Ferry Cherry is a made-up example, not an observation." for each made-up tree in
it, on screen and in print. Its verdict stands. A made-up tree's Field notes say the same in print, as
do its forms for a visit, a storm or a pruning. This must always hold: **no printout gives a made-up
tree's dates or verdict without saying so.**

1. Add a tree and start a season, counting the buds on a few marked branches.
2. **Log a visit** whenever you can, along with any storm or pruning. Answer the page's questions.
3. Print, copy or download the **Season report**, which states its uncertainty. With more than 6
   branches, each visit prints as a block, with every count under its branch's name.
4. Propose a young tree as another's replacement, and compare them under **Succession**.

The notebook is kept only in your browser. **Back up or share** saves it as a file, or takes in
another volunteer's. You can merge that into yours (see below), add its trees beside yours whatever
their names, or replace the whole notebook.

- Deleting a tree or a season, clearing the example and replacing the notebook each ask first, and
  name what goes. Clearing the example resets the team's rules, unless you have a tree of your own.
  Undo goes back up to 100 changes. It lasts until a reload, or until another tab saves, whose work it
  leaves alone.
- A file is refused if it has a visit, storm or pruning later than tomorrow, by your own calendar.
  The page names the earliest such date and its tree. An empty season is fine in any year.
- A file is also refused if a storm or pruning lost a branch that its season never marked, or lists
  one twice. Neither refusal applies to a notebook that's already in the browser, so a wrong clock
  can't lock you out. Its backup is a file, though, and is refused like any other.
- If the browser can't save, a warning stays until it can. The changes can still be downloaded.
- A saved notebook that can't be read gets a warning, which offers it as a download, exactly as it was
  saved. Each such notebook has its own. It isn't printed, and stays until you choose **Discard it**
  and confirm, which can't be undone and leaves the notebook that the page shows. Another tab that
  was already unable to save may bring a discarded one back, until that tab is reloaded.
- A form is refused if what it would overwrite has changed since it opened, or if its tree or one of
  its branches has been renamed. What was typed stays in view, with one exception under "Other
  limits". A yes removes no tree or season if the notebook has changed since the question.

## Merging a teammate's notebook

**Merge into mine** shows a preview first. For each season that would change, that has the visits,
storms and prunings that come in, both ranges before and after, and how many questions will be open.
It lists what's left out and why, and says "Nothing new" if nothing would change. **Merge** saves just
what it showed, and one Undo reverses it. It's refused if another tab has since changed the team's
rules, a paired tree's details or its seasons in the file's years, or how the trees' names pair up.

These must always hold:

- Merging the same file again, into the same trees with the same choices, changes nothing.
- A merge removes or alters no count, note or loss of yours, except in a visit where you chose
  **Take theirs**.
- Every count in the file ends up on the right tree, day and branch, or the preview says why not.

And these are the rules, which the owner has settled:

- **Trees.** Names match ignoring case and outer spaces. A file's tree starts paired with yours of that
  name, or as new if you have none. If you have one and the name repeats on either side, it starts as
  left out. You can change each, but can't pair two with one. Made-up trees take no part. Your rules,
  and your trees' details and proposals, stay. A new tree's proposal follows its original, and is
  withdrawn if that's left out. Pairs that you chose aren't remembered for the next merge.
- **Seasons.** A year that you lack is copied whole. In a shared year, branches pair by name, and the
  season is left out unless they pair one to one. It's also left out if a paired branch has over one and
  a half times as many buds in either notebook as in the other, and the preview names each such branch,
  with both numbers. Otherwise your buds stand, and so does which of your branches are late.
- **Visits.** One is left out if a count exceeds your buds, or it counts a branch after the day that you
  lost it. Otherwise one on a day that you lack is added, even tomorrow's. One with just your counts
  is the same visit, and yours takes its note if it has none. Any other is a clash. **Keep mine** leaves
  theirs out and **Take theirs** replaces yours, each with its note and its answer.
- **Counted by.** A visit that joins one of your trees keeps the name that it has, or else gets that
  tree's observer in the file. Field notes and the report show it, but the CSV doesn't. A new tree
  brings its own observer, so its visits gain no name.
- **Storms and prunings** come after visits, earliest first. One is left out if the merged season later
  counts a branch that it lost. Otherwise it joins yours of that kind and date, keeping your note if
  you have one, or else is added. Of several such, it joins the first with a note, or else the first.
  It takes no branch that's already lost, and counts as coming in if it adds anything. It can't join
  one of yours that lost an unmarked branch, and is then left out.
- **Questions** come from the merged counts. An answer stands only where it still fits, and yours wins
  if both do.

Merging has a limit: **a file can't show what was deleted or moved.** So a visit that you deleted comes
back if theirs still has it, and one that you moved comes back on its old day. The same goes for a
storm, a pruning, a note or an answer.

The rule on buds has a limit too: **different branches with the same name and similar buds still
pair.** Unnamed ones are all "Branch 1", "Branch 2" and so on, so give yours names that the team agrees
on. Their counts are read against your buds, so 42 of their 75, which is 56%, becomes 84% of your 50.

## A late branch

A branch that's marked while its season has visits is **late**, and its form says so. It joins the
sample at its earliest count. Visits before that show it as "not yet marked", and didn't skip it.

- This must always hold: **marking a branch changes no range, likely day, question or verdict until
  it's counted.**
- Whether a branch is late is settled when it's first saved, and no later edit changes that. Files keep
  which are late, and one from before this rule has none.
- A late branch that's lost reads "lost" from that day, even if it was never counted.

## A doubtful range

Losing a slow branch, or counting a late one, can carry a tree past a stage though no flower opened.
Counts can't settle the date then, so the page uses one rule.

- A range with both ends is **doubtful** if the branches in both of its visits' samples wouldn't give it
  by themselves: on those alone, the earlier visit isn't short or the later hasn't reached the stage,
  or there are none. A branch that a visit skipped is in its sample, and unknown.
- It keeps its dates, but its card says "Doubtful" in place of its width. The report's uncertainty,
  the copied text and the CSV say "Full bloom is doubtful, since the marked branches changed between
  Mar 28 and Mar 29."
- This must always hold: **a doubtful stage never lets a season count inside the tolerance, and never
  puts it outside.** The other stage still can put it outside. The proposal names each doubtful stage
  and its tree, since its bar may lie within the band.

The rule has a limit: **it only looks at the two visits at a range's ends, so a range that isn't
doubtful may still owe its dates to a change of branches.** Count 39/5 on two branches of 50 buds, prune
the second, and count 42 on the first the next day. Full bloom is "Known to the day", though the pruned
branch may well have held it back. A range with an open end is never doubtful, and a doubtful one isn't
widened, so the true day may lie outside it.

## A missed peak

Volunteers easily miss a peak, and it shouldn't condemn a tree. Counts can't settle whether they
did, so the page uses one simple rule.

- A season's **highest visit** has the most open flowers counted in all, the earliest on a tie.
- A stage is **possibly missed** when no visit reached it, and a count ran backward at a visit after
  the highest, whether or not that question is answered.
- Then only visits before the highest can count as falling short of that stage, since the highest may
  already be past the peak. Nothing on the page calls it, or a later visit, short of the stage.
- The range reads "Possibly missed, after Mar 25", naming the last such short visit, or "Possibly
  missed" if there is none. The CSV and Succession use that open-ended range.
- The report says "may have come and gone" exactly for these stages, and names the highest visit.
  Its method then adds how the short visits were chosen, and otherwise doesn't.

The rule has a limit: **if no count is seen to fall, a missed peak looks like a late one.** So does
one whose only fall is at or before the highest visit. Where a stage is outside the tolerance and
either tree's range for it reads "Not seen by", the proposal names that tree, stage and year, and says
that only a count that falls can show a peak between visits. The verdict stands.

Also, the highest visit goes by flowers counted, so one that skipped a branch can lose to a later one,
and the range may then start after the true peak.

## A likely day

The forecasters' spreadsheets take one date for a stage, so the page works one out from the two
visits that its range rests on, by the team's rules as they are now.

- Draw a straight line between the two visits' totals of open flowers, find where it meets the number
  that the stage needs, and round to the nearest day, the later on a tie. That number is the one that
  dates the range: a share is rounded up to a whole flower, and full bloom counts as first bloom too.
- **It's always inside the range.** Rounding could give the day of the visit that fell short, as with 4
  flowers on Mar 20 and 90 on Mar 27. But a stage is dated after that visit, so the likely day is then
  the range's first, Mar 21.
- A stage has none if its range is open at either end, if either visit skipped a branch, or if the two
  counted different branches. Then nothing is shown for it. A branch that's already lost isn't skipped.
- Field notes and the report show "Likely Apr 3" under the range, and the copied text ends the stage's
  line with it. The CSV's last column, "likely", has the date or is blank. If either stage has one, the
  report's method ends by saying that it's an estimate.
- It changes no range, question or verdict. Succession and a merge's preview show no likely days.

The rule has a limit: **flowers don't open at a steady rate, so a likely day is only a guess.** The
stage could have come on any day in its range.

## Other limits

The owner knows of these, and has left them as they are. REVIEWS.md has an example of most.

- **An open form can vanish,** with what was typed and no message, if another tab starts a later season
  and then renames the tree.
- **Undo stops after 100 changes,** and deleting a visit asks no question.
- **Two tabs.** If both save within a few milliseconds, one save may be lost with no warning. A tab that
  couldn't save stays unable to once another tab saves, so download its changes before you reload.
- **A branch that's skipped on the day it's lost** counts as already gone, which can give a sure date.
- **A missed peak can still condemn a tree,** with no note, if the visit nearest the peak skipped a
  branch.
- **A merge keeps your date for a loss,** even if a teammate's is earlier, so their visits in between
  count as having skipped that branch.
- **A merge can't combine two people's counts for one day,** even on different branches. It's a clash.
- **A teammate's visit can be credited to you,** if they logged it in a copy of your notebook and didn't
  change the tree's observer.
- **A proposal can go without a word.** A merge ignores one between two trees that you already have, and
  the question before replacing the notebook doesn't name a proposal or a place that would go.
- **Smaller things.** A storm and a pruning can both lose one branch, and the report then says so twice.
  A visit that a file dated tomorrow can't be corrected until that day. A hand-edited file with "visits"
  misspelled opens with that season empty. The page isn't at /index.html. On the smallest phones, the
  Undo button can cover a form's Save for a few seconds.

## What the brief left open

The owner has settled these as they're answered here.

- **What is a stage?** First bloom is 5 open flowers on the marked branches, and full bloom is 80% of
  their buds. The tolerance is 3 days, over 3 seasons. **Team's rules** changes all four.
- **Is a short visit after the petals fall "the last that fell short"?** No. Only one before the
  first visit that reached the stage counts, or the range would run backward.
- **What of a skipped or lost branch?** A skipped one is unknown, and not zero. One that a storm or
  pruning took leaves the sample from that day. The report mentions both, and a loss can make a
  range doubtful.
- **When are two ranges inside a tolerance?** When even their worst case is, at both stages. They're
  outside when even their best case isn't, at either stage. A doubtful stage is neither. Other seasons
  count for neither side. A tree that's still short long after the other reached a stage is outside,
  even if a storm stripped it. But if that stage is possibly missed, only its visits before the
  highest can show it short.
- **Do bad seasons count against a tree?** Yes. It also needs more seasons inside than outside.
  Once a season is outside and it hasn't, it's "Not recommended". Any other tree that falls short has
  "Not enough evidence yet".
- **What is a season?** A calendar year, with at most one visit a day, so it can't span New Year.

## The rules, and how they're checked

### Proved

- **A visit's totals are the sums over its branches,** with a skipped branch unknown, and one that's
  lost or not yet marked left out. A stage is reached exactly when the open flowers meet the team's
  threshold, with a share rounded up to a whole flower. Full bloom counts as first bloom too. A visit
  decides a stage exactly when its skipped buds couldn't have changed the answer.
- **A stage that was reached is dated after the last earlier visit that fell short, and no later than
  the first that reached it.** One that wasn't is dated after the last visit that counts as short.
  Each end is a real visit, or is left open. A range is never backward, and never rules out a day
  that agrees with every visit. Full bloom's range never ends before first bloom's.
- **A possibly missed stage's range allows the highest visit's day and every later day, and its season
  never counts inside the tolerance.** Nor does that stage put the season outside, if the other
  tree's range allows one of those days. A stage is found possibly missed exactly when the rule above
  says so.
- **A likely day is always inside its range, and full bloom's is never before first bloom's.** A stage
  has one exactly when its range has both ends, and those two visits counted the same branches and
  skipped none. It's the day nearest to where the line meets the flowers needed, the later on a tie, or
  the range's first day if that would be too early. That the screen, the printout, the copied text and
  the CSV all give that day with its range is only tested.
- **Marking a branch changes no visit's totals.** It's late exactly when the season has visits, and
  correcting it never changes that. That the ranges, likely days, questions and verdicts then stay
  until it's counted, and that files keep which branches are late, are only tested.
- **A count never exceeds its branch's buds,** whichever of the two is edited, and no branch is
  counted after the day that it was lost. A season takes any visit, storm or pruning that fits it.
- **A visit is questioned exactly when a count is below that branch's previous count.** The question
  is open unless its answer was given for just the drops that it has now. A storm or pruning answers
  it only while one is logged between the two counts of every branch that fell.
- **A replacement is recommended exactly when enough shared seasons are inside the tolerance,** and
  they outnumber those outside. It's "Not recommended" exactly when some season is outside, and no
  more are inside than outside. Each shared year counts once.
- **A season is inside the tolerance exactly when the two trees are close enough at both stages,
  whichever days in their ranges were the true ones,** and neither has an open question or a
  doubtful stage. It's outside exactly when, at some stage that's doubtful for neither tree, even the
  closest days are too far apart, with or without questions.
- **A range with both ends is doubtful unless a flower was seen to open in it,** on a branch that both
  of its visits counted. One with an open end never is. Which other ranges are doubtful, and that the
  page then says so, are only tested.
- **A young tree is compared with the original that it names, and never with itself.** Adding,
  editing, deleting or taking in trees never passes a proposal to a different tree, and withdraws one
  whose original is missing. Trees that you add beside yours, without merging, keep their seasons and
  change none of yours.
- **However a notebook numbers its entries, adding a tree or a file's trees never crashes,** and nor
  does numbering a new branch, storm or pruning. A new one never gets a number that's in use. That the
  page can show or merge any file that it takes is only tested.
- **Saving or deleting a visit, storm, pruning or branch leaves the season's other entries alone,** and
  an answer changes no count. Starting or deleting a season leaves the other seasons, and clearing the
  example leaves every tree that isn't made up.
- **Editing a tree or its seasons, or taking it in from a file, never changes whether it's made up.**
  A proposal lists just those of its trees that are. That a tree which you start isn't marked as made
  up, that a file keeps the mark, and that the page and its printouts then say so, are only tested.
- **A file that reads as a notebook is turned down exactly when it has an entry after tomorrow, or a
  loss of an unmarked or repeated branch.** The date named is the earliest such, and the tree is the
  first in the file to have it. That the page then offers no way to take it in is only tested.
- **A file's trees start paired by name as the rule above says.** Whatever is chosen afterward, no two
  are paired with one, and no made-up tree takes part. Comparing two names is left to Stet's library.
- **A merge removes or alters no count, note, loss, branch or "Counted by" of yours,** except in a visit
  on a day where you chose Take theirs. Your rules, your trees' details and proposals, and all of an
  unpaired tree stay. New trees come with all their seasons.
- **A merge works out a place for every count of a paired tree, on its day and the branch of that
  name.** The exceptions are a season whose branches don't pair one to one or differ too much in buds,
  and a visit that exceeds your buds, counts a branch after you lost it, or is a clash where you kept
  yours. That the season which it works out is then saved, and that the preview names the exceptions,
  are only tested.
- **Where a shared season's branches pair, a merge plans to leave it out exactly when one has over one
  and a half times as many buds in either notebook as in the other.** That the preview names the right
  branches is only tested.
- **No form logs a new visit, a storm or a pruning for a day after today.** A merge into a shared season
  adds no date that the file's season doesn't have, but that may be tomorrow.
- **An unreadable notebook is never deleted until you've said yes.** That the yes was about that
  notebook, and that none is overwritten, are only tested.

The rules on forms and on storage are claimed in site/src/app.stet, and the others in site/src/rules/.

### Where the proofs stop

- They're about calls that return. Arithmetic is checked at run time, and an overflow ends the call.
  That would take some 10^16 buds.
- They cover the rules, and not the page around them. That a form passes on what you typed, that a
  merge gets the choices you made (such as Keep mine or Take theirs), that each change is saved, and
  that the screen shows the right answer, are only tested.
- Finding today's date in the observer's time zone is only tested.
- They're about one change at a time. Every save checks that its entry is still as the form showed it,
  but that each form makes the right check is only tested. If two tabs save within a few milliseconds
  of each other, one save may be lost.

### Checked at run time

A notebook that's read from a file or from storage is refused if a count exceeds its buds or is on a
lost or unmarked branch, if an entry is in the wrong year, or if visits or seasons are out of order or
repeated.

### Only tested

Everything else is only tested: the wording, the report and its CSV, the chart and drawings, the
forms, the limit of a year ahead on a new season, saving and its failures, undo, two tabs at once,
the questions before a removal, backups, keeping unreadable notebooks, and that the page fits a phone
and the printout a sheet's width, with up to 40 branches. Where a printout breaks between sheets isn't
tested.

Of merging, these are only tested: that doing it again changes nothing, that it saves what the preview
showed or is refused, that a new tree's proposal follows its original, who is named as having counted
a visit, which of their notes, storms and prunings come in, and whose answers stand.

Generated seasons check that each range holds the true date, while counts rise and once one is seen to
fall. Three plain models, which share no logic with the rules, check a season's ranges, doubts, likely
days and questions (rules/sheet.tests), which tree each proposal is for (rules/notebook.tests), and
each merged season (rules/merge_model.tests).

## The code

In site/src/, rules/ has the rules, with no vars or views. words/ turns their answers into sentences,
views/ draws them, and store.stet saves each change, once rules/seen.stet finds that what it's about
is still as the person saw it. rules/doubt.stet finds the doubtful ranges, rules/intake.stet has the
checks that are only for files, and unreadable.stet keeps the notebooks that can't be read. For a
merge, rules/pairing.stet has the choices, incoming.stet pairs the branches, season_merge.stet merges
one season, and merge.stet the whole notebook.

The page uses Stet's look, data tables, dialogs, toasts, tabs, menus, tooltips, file button, icons
and undo. The chart is plain SVG, since this copy of Stet has no part for one, and it fits a phone
without extra/zoomable. A few dozen trees or branches suit a select or checkboxes better than a
combobox, and there are too few commands to need widgets/shortcuts. A merge's preview leaves
extra/diff_view, which compares documents and code, since it has ranges and choices to show.
