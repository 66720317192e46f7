import test_tabs
import server/scenarios
import ./account { joined }
import ./main { play }

test "a photographer saves an address, which is theirs alone" with scenarios, test_tabs {
  play(() => {
    tab = joined("ann").open_tab("/kit")
    tab.type("Postal address", "1 Quay Street")
    tab.click("Save address")
    expect tab.is_visible("Your address has been saved.")
    tab.reload()
    expect tab.value("Postal address") == "1 Quay Street"
    expect joined("bo").send(Server.addresses.mine()) == ""
  })
}
