import test_tabs { css }
import server/scenarios
import ./account { signed_in }
import ./main { play }

test "a supervisor adds, renames and retires a group" with scenarios, test_tabs {
  play(() => {
    tab = signed_in("admin").open_tab("/groups")
    expect tab.is_visible("There are no groups yet.")
    tab.click("Add a group")
    tab.type("Name", " Foxes ")
    tab.click("green")
    tab.click("Add")
    expect tab.texts(css("li.bib-green")) == ["Foxes Edit"]

    tab.click("Edit Foxes")
    tab.type("Name", "Snow Foxes")
    tab.click("This group no longer runs")
    tab.click("Save")
    expect tab.texts(css("li.bib-green")) == ["Snow Foxes Retired Edit"]
  })
}

test "two groups can't share a name" with scenarios {
  play(() => {
    supervisor = signed_in("admin")
    _ = supervisor.send(Server.groups.add(GroupDetails { name: "Foxes", color: :red }))
    expect supervisor.send(Server.groups.add(GroupDetails { name: "foxes ", color: :blue })) fails e
      and e.message == "There's already a group called foxes."
  })
}
