import test_tabs { BrowserTab, css, open_tab }
import ../fixtures { april, march, one_branch, season_of }
import ./driving { open_on, open_on_pair, ranges, submit }

with test_tabs

fn verdicts_in(tab: BrowserTab) -> List<Text> { tab.texts(css(".verdict strong")) }

test "the table and its bars show how far apart the trees may have been" {
  tab = open_tab("/?tree=3&part=succession")
  expect verdicts_in(tab) == ["Not recommended"]
  expect tab.has_text(
    css(".verdict p"),
    "Of 2 shared seasons, 0 counted inside the tolerance of 3 days, and 2 outside.",
  )

  row = ".gaps tbody tr:first-child"
  expect tab.texts(css("{row} > *"))[..4]
    == ["2025 first bloom", "Mar 25–27", "Mar 18–19", "6 to 9 days earlier"]
  expect tab.attribute(css("{row} .gap"), "x") == "-9"
  expect tab.attribute(css("{row} .gap"), "width") == "4"
  expect tab.attribute(css("{row} .tolerance"), "x") == "-3"
  expect tab.attribute(css("{row} .tolerance"), "width") == "7"
  expect tab.texts(css(".gaps tbody tr:last-child > *"))[..4]
    == ["2026 full bloom", "Apr 1–2", "Mar 25–26", "6 to 8 days earlier"]
}

test "each stage's bar has its own fit, and runs to the edge if its range is open" {
  // The original came to first bloom on Mar 24–25, and to full bloom on Mar 31 – Apr 1.
  original = one_branch([(march(23), 0), (march(25), 8), (march(30), 70), (april(1), 90)])
  (young, expected) = each(
    (one_branch([(march(23), 0), (march(25), 8), (april(6), 30)]), "inside -1 3, outside 6 3"),
    (one_branch([(march(22), 90)]), "unsure -11 10, outside -11 3"),
  )
  tab = open_on_pair(original, young)
  tab.click("Succession")

  // Each bar's fit, its left end and its width, in days.
  bars = [1, 2].map(row => {
    (svg, bar) =
      (css(".gaps tbody tr:nth-child({row}) svg"), css(".gaps tbody tr:nth-child({row}) .gap"))
    [tab.attribute(svg, "aria-label"), tab.attribute(bar, "x"), tab.attribute(bar, "width")]
      .map(it => it else "")
      .join(" ")
  })

  expect bars.join(", ") == expected
}

test "the reasons give the team's own numbers, and don't count a season with an open question" {
  tab = open_tab("/?tree=2&part=succession")
  submit(tab, "Team's rules", [("Seasons that it has to match", "5")])
  expect tab.texts(css(".verdict p")) == [
    "Old Ferry Cherry is a made-up example, not an observation.",
    "Ferry Sapling is a made-up example, not an observation.",
    "Of 4 shared seasons, 2 counted inside the tolerance of 3 days, and 0 outside. The team asks for at least 5 inside, and more inside than outside.",
  ]
  expect tab.attribute(css(".gaps tbody tr:first-child .tolerance"), "width") == "7"
}

test "answering the last question earns the sapling its third season" {
  tab = open_tab("/?part=succession")
  expect verdicts_in(tab) == ["Not enough evidence yet", "Not recommended"]
  expect tab.is_visible("2026 Has open questions")
  tab.click("Field notes")
  tab.click("Storm damage")
  tab.click("Succession")
  expect verdicts_in(tab) == ["Recommended", "Not recommended"]
}

test "the team's rules decide the verdict and the dates" {
  tab = open_tab("/?tree=2&part=succession")
  submit(tab, "Team's rules", [("Days that a replacement may differ by", "5")])
  expect verdicts_in(tab) == ["Recommended"]
  submit(tab, "Team's rules", [("Seasons that it has to match", "4")])
  expect verdicts_in(tab) == ["Not enough evidence yet"]

  tab.click("Old Ferry Cherry")
  submit(tab, "Team's rules", [
    ("Flowers open for first bloom", "30"),
    ("Percent of buds open for full bloom", "70"),
  ])
  expect ranges(tab) == ["Mar 27–29", "Mar 30–31"]
}

test "a young tree that has just been proposed has no evidence" {
  tab = open_on(season_of([]))
  tab.click("Succession")
  submit(tab, "Add a young tree", [("Name", "Whip")])
  tab.click("Elder")
  tab.click("Succession")
  expect tab.is_visible("Can Whip succeed Elder?")
  expect tab.is_visible("The two trees have no season in common yet.")
}

test "a proposal can be moved to another tree, or withdrawn" {
  tab = open_tab("/?tree=3&part=succession")
  (choice, heading) = each(
    ("Ferry Sapling", "Can Courtyard Sapling succeed Ferry Sapling?"),
    ("No other tree", "No replacement has been proposed"),
  )
  tab.click("Tree and seasons")
  submit(tab, "Edit this tree", [("Proposed to replace", choice)])
  expect tab.texts(css("h2")) == [heading]
}

test "a proposal for a tree that another tab has deleted doesn't pass to the next tree added" {
  tab = open_tab("/?tree=2&part=succession")
  tab.click("Tree and seasons")
  tab.click("Edit this tree")
  tab.type("Proposed to replace", "Courtyard Sapling")

  other = open_tab("/?tree=3")
  other.click("Tree and seasons")
  other.click("Edit this tree")
  other.click("Delete")
  other.click("Delete the tree")

  expect tab.value("Proposed to replace") == ""
  tab.click("Save")
  submit(other, "Add a tree", [("Name", "Gate Cherry")])
  expect tab.texts(css("h2")) == ["No replacement has been proposed"]
}
