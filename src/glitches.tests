import test_tabs { css }
import server/scenarios { anonymous }
import ./account { joined }
import ./main { play }
import ./people { invited }

const no_wake = Description { title: "No wake", area: :sleep, symptoms: "The screen stays dark." }

test "an engineer adds a glitch, and a tester sees it arrive" with scenarios, test_tabs {
  play(() => {
    (office, home) = (invited("eve", :engineer).0.open_tab("/"), joined("ann").open_tab("/"))
    expect home.is_visible("No glitches yet")
    office.click("Add a glitch")
    office.type("Title", " ")
    office.click("Add")
    expect office.is_visible("Enter a title of up to 120 characters.")
    office.type("Title", "No wake")
    office.click("Add")
    expect test_tabs.becomes_true(10s, () => home.texts(css(".glitch-title")) == ["No wake"])
  })
}

test "a tester can't add a glitch, and a visitor can't see any" with scenarios, test_tabs {
  play(() => {
    ann = joined("ann")
    expect not ann.open_tab("/").is_visible("Add a glitch")
    expect ann.send(Server.glitches.add(no_wake)) fails e
      and e.message == "Only engineers can add, edit or delete a glitch."
    expect anonymous().send(Server.glitches.list()) fails e and e.kind is :signed_out
  })
}
