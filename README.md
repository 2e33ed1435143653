# Blossom Observer's Season Report

A field notebook for volunteers who watch cherry trees. It turns irregular visits into honest date
ranges for first bloom and full bloom, and checks whether a young tree can succeed an old one. It
runs in the browser, with no server. It's written in Stet, whose pages are experimental.

    stet run --watch    # serves the page, with Node 22.15 or later
    stet test           # runs the tests, two of which need Chromium
    stet prove          # proves the claims
    stet release        # writes the site to site/dist, to be served at the top of a site

## Using it

The page opens on a made-up example. Answer the old tree's question about April 5, and watch the
verdict under **Succession** change. Then choose **Start my own notebook**.

1. Add a tree and start a season, counting the buds on a few marked branches.
2. **Log a visit** whenever you can, along with any storm or pruning. Answer the page's questions.
3. Print, copy or download the **Season report**, which states its uncertainty.
4. Propose a young tree as another's replacement, and compare them under **Succession**.

The notebook is kept only in your browser. **Back up or share** saves it as a file, or takes in
another volunteer's trees. Those are added beside yours, and aren't merged with trees of the same name.

## A missed peak

Volunteers easily miss a peak, and it shouldn't condemn a tree. Counts can't settle whether they
did, so the page uses one simple rule.

- A season's **highest visit** has the most open flowers counted in all, the earliest on a tie.
- A stage is **possibly missed** when no visit reached it, and a count ran backward at a visit after
  the highest, whether or not that question is answered.
- Then only visits before the highest can count as falling short of that stage, since the highest may
  already be past the peak. Nothing on the page calls it, or a later visit, short of the stage.
- The range reads "Possibly missed, after Mar 25", naming the last such short visit, or "Possibly
  missed" if there is none. The CSV and Succession use that open-ended range.
- The report says "may have come and gone" exactly for these stages, and names the highest visit.

The rule has a limit: **if no count is seen to fall, a missed peak looks like a late one.** So does
one whose only fall is at or before the highest visit.

## What the brief left open

The owner has settled these as they're answered here.

- **What is a stage?** First bloom is 5 open flowers on the marked branches, and full bloom is 80% of
  their buds. The tolerance is 3 days, over 3 seasons. **Team's rules** changes all four.
- **Is a short visit after the petals fall "the last that fell short"?** No. Only one before the
  first visit that reached the stage counts, or the range would run backward.
- **What of a skipped or lost branch?** A skipped one is unknown, and not zero. One that a storm or
  pruning took leaves the sample from that day. The report mentions both.
- **When are two ranges inside a tolerance?** When even their worst case is, at both stages. They're
  outside when even their best case isn't, at either stage. Other seasons count for neither side. A
  tree that's still short long after the other reached a stage is outside, even if a storm stripped it.
  But if that stage is possibly missed, only its visits before the highest can show it short.
- **Do bad seasons count against a tree?** Yes. It also needs more seasons inside than outside.
- **What is a season?** A calendar year, with at most one visit a day, so it can't span New Year.

## The rules, and how they're checked

These are proved, in site/src/rules/, for every call that returns:

- **A stage that was reached is dated after the last earlier visit that fell short, and no later than
  the first that reached it.** One that wasn't is dated after the last visit that counts as short.
  Each end is a real visit, or is left open. A visit decides a stage only if its skipped buds
  couldn't have changed the answer, and never finds full bloom without first bloom. Adding up a
  visit's branches, and the comparison with the team's thresholds, are only tested.
- **A possibly missed stage's range allows the highest visit's day and every later day, and its season
  never counts inside the tolerance.** Nor does that stage put the season outside, if the other
  tree's range allows one of those days. A stage is found possibly missed exactly when the rule above
  says so, given the visits' totals and findings.
- **A count never exceeds its branch's buds,** whichever of the two is edited. No branch is counted
  after the day that it was lost, and saving a visit never overwrites another. On a notebook that's
  read from a file or from storage, the limits on counts are checked at each reading.
- **A count is found to run backward exactly when it's below that branch's previous count.** Making
  questions of those, and reopening an answer when its counts or its storm change, are only tested.
- **A replacement is recommended exactly when enough shared seasons are inside the tolerance,** and
  they outnumber those outside. A season that's inside is within the tolerance at both stages,
  whichever days in the ranges were the true ones. An open question that was found keeps a season
  from counting inside, and never from counting outside. Pairing up the trees is only tested.

Everything else is only tested: the wording, the report and its CSV, the chart and drawings, the
forms, the refusal of future dates, saving, undo, two tabs at once, and backups. Tests with
generated seasons check that each range holds the true date, while counts rise and once one is seen
to fall. The printed layout was only looked at.

## The code

In site/src/, rules/ has the rules, with no vars or views. words/ turns their answers into
sentences, views/ draws them, and store.stet saves each change.

The page uses Stet's look, data tables, dialogs, toasts, tabs, menus, tooltips, file button, icons
and undo. The chart is plain SVG, since this copy of Stet has no part for one, and it fits a phone
without extra/zoomable. A handful of trees or branches suits a select or checkboxes better than a
combobox, and there are too few commands to need widgets/shortcuts.
