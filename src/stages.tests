import test_tabs { open_tab }
import server/scenarios { anonymous }
import ./account { joined, signed_in }
import ./main { play }

with scenarios

test "a coordinator starts the first budget, and a resident sees it" with test_tabs {
  play(() => {
    resident = open_tab("/", browser: "resident")
    expect resident.is_visible("No budget has been started yet.")
    signed_in("admin").send(Server.stages.start(2028))
    resident.reload()
    expect resident.is_visible("The 2028 budget")
  })
}
