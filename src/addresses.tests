import test_tabs { css }
import server/scenarios
import ../share/joining { anyone_may_join }
import ./account { joined }
import ./main { play }

test "a photographer saves an address, which is theirs alone" with scenarios, test_tabs {
  play(() => {
    tab = joined("ann").open_tab("/kit")
    tab.type("Postal address", "1 Quay Street")
    tab.click("Save address")
    expect tab.is_visible("Your address has been saved.")
    tab.reload()
    expect tab.value("Postal address") == "1 Quay Street"
    expect joined("bo").send(Server.addresses.mine()) == ""
  })
}

test "the address form warns that a stranger will see it" with scenarios, test_tabs {
  play(() => {
    (tab, warning) = (joined("ann").open_tab("/kit"), css("form .warning"))
    expect tab.has_text(warning, "Anyone can join") == anyone_may_join
    expect tab.has_text(warning, "stranger")
    expect tab.has_text(warning, "a work address or a post office box")
  })
}
