import test_tabs { BrowserTab, css, open_tab }

with test_tabs

fn legend(tab: BrowserTab) -> List<Text> { tab.texts(css(".controls .legend span")) }

test "her legend gains the party's marks as she explores, and the party's map has its own" {
  tab = open_tab("/")
  hers: List<Text> = ["Door", "Secret door", "Locked door", "Its key", "Stairs down", "Stairs up"]
  expect legend(tab) == hers
  tab.click("Start exploring")
  expect legend(tab) == hers + ["Entered", "Latest room"]
  tab.click("Players' copy")
  expect legend(tab)
    == ["Door", "Locked door", "Stairs up", "Stairs down", "Not yet taken", "Latest room"]
}
