import test_tabs { css }
import server/scenarios
import ./account { joined }
import ./main { play }

test "a job that one housemate lists is shown to another" with scenarios, test_tabs {
  play(() => {
    _ = joined("ann").send(Server.jobs.add(Details { title: "Move the sofa" }))
    expect joined("bo").open_tab("/").texts(css("li")) == ["Move the sofa"]
  })
}
