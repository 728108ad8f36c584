import server/scenarios { anonymous }
import ../share/work_details { WorkDetails }
import ./helpers { Cast, busy_cast, choose, details_of, joined, logging, sheet_lines }
import ./main { play }

test "the sheet has a row for each entry, runs no formulas, and is only for the project"
    with scenarios {
  play(() => {
    Cast { id, dev, carol, .. } = busy_cast()
    choose(carol, id, 3, 1)
    formula = WorkDetails { ..details_of(0.5), summary: "=1+1" }
    _ = dev.send(logging(id, formula, [4]))
    path = "/projects/{id}/work.csv"
    lines = sheet_lines(carol, id)
    expect lines.size == 6
    expect lines[1]
      == "2027-03-01,dev,'=1+1,0.50,0.50,At risk,,Q4 A waiting,dev@example.com,,2027-03-01 14:30"
    expect lines[2]
      == "2027-03-01,asha,Task of 8,8.00,8.00,Rework,,Q2 A waiting; Q3 A wrong,asha@example.com,Q3 wrong guess,2027-03-01 14:30"
    expect joined("mal").get(path).status() == 404 and anonymous().get(path).status() == 401
  })
}
