import test_tabs { css }
import server/scenarios { anonymous }
import ./account { joined }
import ./main { play }
import ./overview
import ./people { invited }

pub const no_wake = Description {
  title: "No wake",
  area: :sleep,
  symptoms: "The screen stays dark.",
}

test "an engineer adds a glitch, and a tester sees it arrive" with scenarios, test_tabs {
  play(() => {
    (office, home) = (invited("eve", :engineer).0.open_tab("/"), joined("ann").open_tab("/"))
    expect home.is_visible("No glitches yet")
    office.click("Add a glitch")
    office.type("Title", " ")
    office.click("Add")
    expect office.is_visible("Enter a title of up to 120 characters.")
    office.type("Title", "No wake")
    office.click("Add")
    expect test_tabs.becomes_true(10s, () => home.texts(css(".glitch-title")) == ["No wake"])
  })
}

test "a tester can't add a glitch, and a visitor can't see any" with scenarios, test_tabs {
  play(() => {
    ann = joined("ann")
    expect not ann.open_tab("/").is_visible("Add a glitch")
    expect ann.send(Server.glitches.add(no_wake)) fails e
      and e.message == "Only engineers can add, edit or delete a glitch."
    expect anonymous().send(Server.overview.list()) fails e and e.kind is :signed_out
  })
}

test "an engineer edits a glitch, and then deletes it" with scenarios, test_tabs {
  play(() => {
    (eve, _) = invited("eve", :engineer)
    id = eve.send(Server.glitches.add(no_wake))
    tab = eve.open_tab("/glitches/{id}")
    tab.click("More")
    tab.click("Edit")
    tab.type("Title", "Dark screen")
    tab.type("Area", "Display")
    tab.click("Save")
    expect tab.texts(css("h1")) == ["Dark screen"]
    expect tab.is_visible("Display") and tab.is_visible("The screen stays dark.")

    tab.click("More")
    tab.click("Delete")
    tab.click("Delete it")
    expect tab.is_visible("No glitches yet")
    tab.visit("/glitches/{id}")
    expect tab.is_visible("There's no such glitch. It may have been deleted.")
  })
}

test "a glitch isn't edited or deleted by a tester, or from a stale screen" with scenarios {
  play(() => {
    ((eve, _), ann) = (invited("eve", :engineer), joined("ann"))
    id = eve.send(Server.glitches.add(no_wake))
    seen = Seen.of(eve.send(Server.glitches.one(id)))
    renaming =
      Server.glitches.update(id, Edit.of(no_wake, Description { ..no_wake, title: "Dark" }))
    expect ann.send(renaming) fails e and e.kind is :forbidden
    expect ann.send(Server.glitches.delete(seen)) fails e and e.kind is :forbidden

    _ = eve.send(renaming)
    moving = Edit.of(no_wake, Description { ..no_wake, area: :power })
    expect eve.send(Server.glitches.update(id, moving)) fails e and e.message.contains("changed")
    expect eve.send(Server.glitches.delete(seen)) fails e and e.message.contains("changed")
  })
}
