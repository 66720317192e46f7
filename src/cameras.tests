import test_tabs { css }
import server/scenarios { wait }
import ./helpers/accounts { joined }
import ./helpers/swaps { holga, olympus, pentax }
import ./main { play }

test "a photographer adds, edits and removes a camera" with scenarios, test_tabs {
  play(() => {
    tab = joined("ann").open_tab("/kit")
    expect tab.is_visible("You haven't listed a camera yet.")
    tab.click("Add a camera")
    tab.type("Make and model", "Holga")
    tab.type("Film size", "120")
    tab.type("Slowest ISO", "160")
    tab.type("Fastest ISO", "800")
    tab.click("Add to my kit")
    expect tab.is_visible("120 film · ISO 160–800")
    expect tab.texts(css(".speed-scale .accepted")) == ["160", "200", "400", "800"]

    tab.click("Edit Holga")
    tab.type("Slowest ISO", "800")
    tab.click("Save")
    expect tab.is_visible("120 film · ISO 800")

    tab.click("Remove Holga")
    tab.click("Remove it")
    expect tab.count(css(".camera")) == 0
  })
}

test "a camera's mistakes are explained, and a lost reply adds it once" with scenarios, test_tabs {
  play(() => {
    tab = joined("ann").open_tab("/kit")
    tab.click("Add a camera")
    tab.type("Make and model", " ")
    tab.click("Add to my kit")
    expect tab.is_visible("Name the camera, in up to 60 characters.")
    tab.type("Make and model", "Holga")
    tab.type("Slowest ISO", "3200")
    tab.click("Add to my kit")
    expect tab.is_visible("The slowest speed can't be above the fastest.")

    tab.type("Slowest ISO", "100")
    tab.set_network(:lost_reply(1))
    tab.click("Add to my kit")
    wait(45s)
    expect tab.texts(css(".camera h2")) == ["Holga"]
  })
}

test "a kit holds twenty cameras" with scenarios {
  play(() => {
    ann = joined("ann")
    for _ in 0..20 { _ = ann.send(Server.cameras.add(pentax)) }
    expect ann.send(Server.cameras.add(holga)) fails e and e.message.contains("up to 20 cameras")
  })
}

test "a camera isn't removed from a screen that's out of date" with scenarios {
  play(() => {
    ann = joined("ann")
    id = ann.send(Server.cameras.add(pentax))
    _ = ann.send(Server.cameras.change(id, Edit.of(pentax, olympus)))
    expect ann.send(Server.cameras.remove(Seen.of(OwnCamera { id, camera: pentax }))) fails e
      and e.code == "changed_elsewhere"
  })
}
