import test_tabs { css }
import server/scenarios { anonymous, kill, start }
import ./account { joined, signed_in }
import ./main { play }
import ./people { invited }

with scenarios

test "the lead registers sherds, which are listed by number" with test_tabs {
  play(() => {
    tab = signed_in("admin").open_tab("/sherds")
    for (number, rim) in [("10", "12.5"), ("9", "0")] {
      tab.type("Sherd number", number)
      tab.type("Rim (%)", rim)
      tab.click(css("form button"))
    }

    expect tab.texts(css("main li")) == ["9: 0%", "10: 12.5%"]
  })
}

test "a number is registered only once" {
  play(() => {
    lead = signed_in("admin")
    lead.send(Server.sherds.register(7, Details { rim: 10 }))
    expect lead.send(Server.sherds.register(7, Details { rim: 20 })) fails e
      and e.message == "Sherd 7 is already registered."
    kill()
    start([])
    expect lead.send(Server.sherds.list()).map(row => row.rim) == [10]
  })
}

test "only the lead registers a sherd" {
  play(() => {
    (member, _) = invited("ann", each(:student, :conservator))
    expect member.send(Server.sherds.register(7, Details { rim: 10 })) fails e
      and e.message == "Only a lead conservator can register, correct or remove a sherd."
    expect member.send(Server.sherds.list()).is_empty()
  })
}

test "a visitor and someone who hasn't been let in can't read the register" {
  play(() => {
    expect anonymous().send(Server.sherds.list()) fails e and e.kind is :signed_out
    expect joined("mal").send(Server.sherds.list()) fails e and e.kind is :forbidden
  })
}
