import test_tabs { css }
import server/scenarios { becomes_true, wait }
import ./helpers/accounts { invited, signed_in }
import ./helpers/cast { Cast, open_store }
import ./main { play }

with scenarios

test "a manager adds machines, and each number is used once" with test_tabs {
  play(() => {
    tab = signed_in("admin").open_tab("/")
    expect tab.is_visible("No machines yet")
    for number in [10, 2, 10] {
      tab.click("Add a machine")
      tab.type("Number", "{number}")
      tab.click("Add")
    }

    expect tab.is_visible("There's already a machine 10.")
    tab.click("Close")
    expect tab.texts(css(".machine h2")) == ["Machine 2", "Machine 10"]
  })
}

test "an attendant can't add a machine" with test_tabs {
  play(() => {
    ann = invited("ann").0
    expect not ann.open_tab("/").is_visible("Add a machine")
    expect ann.send(Server.machines.add(1, "")) fails e and e.kind is :forbidden
  })
}

test "a manager says where a machine is, and removes another" with test_tabs {
  play(() => {
    tab = open_store().manager.open_tab("/")
    tab.click("Set up machine 1")
    tab.click("Change where it is")
    tab.type("Where it is", "By the deli")
    tab.click("Save")
    expect tab.is_visible("By the deli")

    tab.click("Set up machine 2")
    tab.click("Remove this machine")
    tab.click("Remove")
    expect tab.texts(css(".machine h2")) == ["Machine 1", "Machine 3"]
  })
}

test "a stopped machine comes first on everyone's screen, until it's running" with test_tabs {
  play(() => {
    Cast { ann, cal, .. } = open_store()
    (floor, office) = (ann.open_tab("/"), cal.open_tab("/"))
    floor.click("Flag machine 3 as stopped")
    floor.click("Flag it")
    expect becomes_true(15s, () => office.is_visible("1 of 3 machines stopped"))
    expect office.texts(css(".machine h2")) == ["Machine 3", "Machine 1", "Machine 2"]
    expect office.has_text(css(".machine.stopped"), "Out of change")

    floor.click("Machine 3 is running again")
    expect floor.texts(css(".machine h2")) == ["Machine 1", "Machine 2", "Machine 3"]
    expect floor.is_visible("Every machine is running")
  })
}

test "a second flag doesn't replace the first, and a late press doesn't clear a newer one" {
  play(() => {
    Cast { ann, cal, .. } = open_store()
    ann.send(Server.machines.flag_stopped(2, "Jammed"))
    expect cal.send(Server.machines.flag_stopped(2, "")) fails e
      and e.message == "ann has already flagged machine 2."
    expect ann.send(Server.machines.flag_stopped(9, "")) fails e and e.kind is :not_found

    first = Seen.of(ann.send(Server.machines.list())[0].flag else never)
    cal.send(Server.machines.mark_running(first))
    wait(1m)
    ann.send(Server.machines.flag_stopped(2, "Jammed"))
    expect ann.send(Server.machines.mark_running(first)) fails e
      and e.message == "Machine 2 has stopped again since you looked."
  })
}
