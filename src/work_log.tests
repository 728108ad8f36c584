import test_tabs { css, wait }
import server/scenarios
import ./answers { choose }
import ./board { busy_cast }
import ./invitations { Cast }
import ./main { play }

test "the table shows how each entry stands, and adds up those that match"
    with scenarios, test_tabs {
  play(() => {
    Cast { id, carol, .. } = busy_cast()
    choose(carol, id, 2, 0)
    choose(carol, id, 3, 1)
    tab = carol.open_tab("/projects/{id}/work")
    expect tab.is_visible("15 h in 4 entries")
    expect tab.texts(css(".summary")) == ["Task of 8", "Task of 4", "Task of 2", "Task of 1"]
    expect tab.texts(css(".standing")) == ["Rework", "Safe", "At risk", "At risk"]
    expect tab.texts(css(".basis.wrong")) == ["Q3·A wrong"]
      and tab.count(css(".basis.confirmed")) == 3

    tab.click(css("th button", text: "Hours"))
    expect tab.texts(css(".work-hours")) == ["1 h", "2 h", "4 h", "8 h"]
    tab.type("Search", "asha q3")
    wait(1s)
    expect tab.is_visible("8 h in 1 entry")
    tab.visit("/projects/{id}/work?filter=standing:at_risk")
    expect tab.is_visible("3 h in 2 entries")
  })
}

test "the pages share out the entries, and each has the hours of them all" with scenarios {
  play(() => {
    Cast { id, dev, .. } = busy_cast()
    second = dev.send(Server.work_log.search(id, Query { page: 2, page_size: 3, sort: "-hours" }))
    expect second.page.rows.map(entry => entry.details.summary) == ["Task of 1"]
    expect second.hours == 15 and second.page.total == 4
  })
}

test "a question's screen lists just the work that's built on it" with scenarios, test_tabs {
  play(() => {
    Cast { id, carol, .. } = busy_cast()
    choose(carol, id, 2, 1)
    tab = carol.open_tab("/projects/{id}/questions/1")
    expect tab.texts(css(".work-hours")) == ["2 h", "1 h"]
    expect tab.texts(css(".standing")) == ["Rework", "At risk"]
    expect tab.is_visible("Open, with 1 h at stake")
  })
}
