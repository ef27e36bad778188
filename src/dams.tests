import test_tabs
import server/scenarios
import ./account { joined, signed_in }
import ./main { play }

with scenarios

test "the list of dams starts empty, and is only for engineers" with test_tabs {
  play(() => {
    expect signed_in("admin").open_tab("/dams").is_visible("No dams are listed yet.")
    expect joined("ann").send(Server.dams.list()) fails e and e.kind is :forbidden
  })
}
