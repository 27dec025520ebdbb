// Follows README.md's first season, step by step.
import test_tabs { css, open_tab }
import server/scenarios { becomes_true }
import ./account { join_by_form }
import ./main { play }
import ./scenes { fix_rain }

test "a first season against Otter scores 2, even in the highest flood" with scenarios, test_tabs {
  play(() => {
    tab = open_tab("/")
    join_by_form(tab, "Ann")
    tab.type("Village name", "Reed Bend")
    tab.click("Found a village")
    tab.click(css("button", text: "Otter"))
    fix_rain([6, 6])
    tab.click("Start the monsoon")
    expect tab.texts(css(".cloud.mine")) == ["6 ft"]
    for choice in [
      "2 ft of stilts and 1 room",
      "4 ft of stilts",
      "4 ft of stilts",
      "4 ft of stilts",
    ] {
      expect becomes_true(10s, () => tab.is_visible("Your turn"))
      tab.click(choice)
      tab.click("Build")
    }

    expect becomes_true(10s, () => tab.is_visible("The flood rose to 12 ft."))
    expect tab.texts(css(".results tbody tr")).has("You 6 ft 14 ft 2 2")
  })
}
