import test_tabs { css }
import server/scenarios
import ./account { joined, signed_in }
import ./main { play }

with scenarios

test "a manager adds machines, and each number is used once" with test_tabs {
  play(() => {
    tab = signed_in("admin").open_tab("/")
    expect tab.is_visible("No machines yet")
    for number in [10, 2, 10] {
      tab.click("Add a machine")
      tab.type("Number", "{number}")
      tab.click("Add")
    }

    expect tab.is_visible("There's already a machine 10.")
    tab.click("Close")
    expect tab.texts(css(".machine h2")) == ["Machine 2", "Machine 10"]
  })
}

test "an attendant can't add a machine" with test_tabs {
  play(() => {
    ann = joined("ann")
    expect not ann.open_tab("/").is_visible("Add a machine")
    expect ann.send(Server.machines.add(1, "")) fails e and e.kind is :forbidden
  })
}
