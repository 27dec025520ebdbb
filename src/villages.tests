import test_tabs { css, open_tab }
import server/scenarios
import ./account { join_by_form, joined }
import ./main { play }

test "a newcomer founds a village, and it's listed for them alone" with scenarios, test_tabs {
  play(() => {
    tab = open_tab("/")
    join_by_form(tab, "Ann")
    expect tab.has_text(css(".empty"), "You don't live in a village yet.")
    tab.type("Village name", " ")
    tab.click("Found a village")
    expect tab.is_visible("Enter a name of up to 40 characters.")

    for name in ["Reed Bend", "Mudlark"] {
      tab.type("Village name", name)
      tab.click("Found a village")
      tab.visit("/")
    }

    expect tab.texts(css(".village h2")) == ["Mudlark", "Reed Bend"]
    expect joined("Bo").send(Server.villages.mine()).is_empty()
  })
}

test "nobody lives in more than 50 villages" with scenarios {
  play(() => {
    ann = joined("Ann")
    for number in 1..=50 { _ = ann.send(Server.villages.found("Village {number}")) }
    expect ann.send(Server.villages.found("One more")) fails e
      and e.message == "You already live in 50 villages. Leave one first."
  })
}
