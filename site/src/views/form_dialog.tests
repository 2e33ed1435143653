import test_tabs { open_tab }
import ./driving { saved_text, submit }

test "a form that's saved as it opened changes nothing" with test_tabs {
  tab = open_tab("/")
  tab.click("Storm damage")
  submit(tab, "Team's rules", [
    ("Flowers open for first bloom", "6"),
    ("Percent of buds open for full bloom", "75"),
    ("Days that a replacement may differ by", "4"),
    ("Seasons that it has to match", "2"),
  ])
  before = saved_text(tab)

  for form in ["Team's rules", "Edit the visit on Apr 5", "Edit Storm on Apr 4", "Edit East"] {
    submit(tab, form, [])
    expect not tab.is_visible("Save") and saved_text(tab) == before
  }

  tab.click("Ferry Sapling")
  tab.click("Tree and seasons")
  submit(tab, "Edit this tree", [])
  expect not tab.is_visible("Save") and saved_text(tab) == before
}
