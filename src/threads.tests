import test_tabs { css }
import server/scenarios
import ./account { joined }
import ./main { play }

test "the newest thread is listed first" with scenarios, test_tabs {
  play(() => {
    ann = joined("ann")
    _ = ann.send(Server.threads.start("Bike racks", "Where?"))
    _ = ann.send(Server.threads.start("Seed swap", "When?"))
    expect ann.open_tab("/").texts(css("main li")) == ["Seed swap", "Bike racks"]
  })
}
