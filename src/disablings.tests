import tasks
import server/scenarios { stored_rows }
import ./helpers { admin, id_of, invited, restart }
import ./main { play }
import ./people

with scenarios

fn saved_count() -> Int { stored_rows("account_changes").size }

test "a disabling or an enabling is saved once, through repeats and restarts" {
  play(() => {
    (staff, (_, id)) = (admin(), invited("ann"))
    for (is_disabled, count) in [(false, 0), (true, 1), (true, 1), (false, 2), (false, 2)] {
      staff.send(Server.people.set_disabled(id, is_disabled))
      restart()
      expect saved_count() == count
    }
  })
}

test "two editors who disable someone at once save one disabling" {
  play(() => {
    ((_, id), editors) = (invited("ann"), [admin(), invited("ed", :editor).0])
    _ = tasks.map(editors, editor => editor.send(Server.people.set_disabled(id, true)))
    expect saved_count() == 1
  })
}

test "nothing is saved for an invitation, or for a disabling that's refused" {
  play(() => {
    (staff, (ed, _)) = (admin(), invited("ed", :editor))
    staff.send(Server.people.invite("di", "di@example.com", :customer))
    staff.send(Server.people.set_disabled(id_of(staff, "di"), true))
    expect ed.send(Server.people.set_disabled(id_of(staff, "admin"), true)) fails _
    expect saved_count() == 0
  })
}
