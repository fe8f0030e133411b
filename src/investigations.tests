import test_tabs { css }
import server/scenarios { anonymous, kill, start }
import ./account { joined }
import ./main { play }

test "people see the investigations that they've opened, newest first" with scenarios, test_tabs {
  play(() => {
    _ = joined("bo").send(Server.investigations.open("Wheel stall"))
    tab = joined("ann").open_tab("/")
    expect tab.is_visible("No investigations yet")
    for title in ["Safe mode", "Garbled frames"] {
      tab.click("New investigation")
      tab.type("What went wrong?", title)
      tab.click("Open the investigation")
      tab.visit("/")
    }

    expect tab.texts(css("main li h2")) == ["Garbled frames", "Safe mode"]
    expect anonymous().send(Server.investigations.list()) fails e and e.kind is :signed_out
  })
}

test "an investigation is opened once, even if that's sent again after a crash" with scenarios {
  play(() => {
    ann = joined("ann")
    same_call = ann.with_header("idempotency-key", "k1")
    id = same_call.send(Server.investigations.open("Safe mode"))
    kill()
    start([])
    expect same_call.send(Server.investigations.open("Safe mode")) == id
    expect ann.send(Server.investigations.list()).size == 1
  })
}
