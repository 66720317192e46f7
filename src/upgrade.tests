import system { FakeDisk }
import tasks
import server/members
import server/saved_state
import ./outbox { Readers }

fn leave_unsent(user_id: Str, subject: Str) {
  database.change(rules.no_caller(), (_, tx) => {
    Updates {}.add(edit tx, user_id, Update { user_id, roll_id: none, subject })
  })

  _ = tasks.sleep(1s)
}

test "a start takes over the emails that an earlier release left unsent, in order and once"
    with Fs, Disk, FileInfo, FileControl = FakeDisk.new() {
  with saved_state.Store = database.open_in("data", state.store_options) {
    ids = database.change(rules.no_caller(), (_, tx) => {
      ann = members.add_account(edit tx, "ann@example.com", members.no_password(), database)
      bo = members.add_account(edit tx, "bo@example.com", members.no_password(), database)
      [copy ann.id, copy bo.id]
    })

    for (reader, subject) in [(0, "one"), (1, "two"), (0, "three")] {
      leave_unsent(ids[reader], subject)
    }

    for _ in 0..2 { take_over_updates() }
    lines = ids.map(id => database.state().outbox.all().under(id).map(row => row.value().subject))
    expect lines[0] == ["one", "three"] and lines[1] == ["two"]
    expect database.jobs().count(Updates {}) == 0 and database.jobs().count(Readers {}) == 2
  }
}

test "a start lists the accounts that an earlier release disabled"
    with Fs, Disk, FileInfo, FileControl = FakeDisk.new() {
  with saved_state.Store = database.open_in("data", state.store_options) {
    bo_id = database.change(rules.no_caller(), (_, tx) => {
      _ = members.add_account(edit tx, "ann@example.com", members.no_password(), database)
      id = copy members.add_account(edit tx, "bo@example.com", members.no_password(), database).id
      members.disable(edit tx, id, members.allowed_by_app(), database)
      id
    })

    list_disabled_accounts()
    expect database.state().disabled.all().keys() == [bo_id]

    database.change(rules.no_caller(), (_, tx) => {
      members.enable(edit tx, bo_id, members.allowed_by_app(), database)
    })

    list_disabled_accounts()
    expect database.state().disabled.size() == 0
  }
}
