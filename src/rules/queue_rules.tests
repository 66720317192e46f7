import server/members
import ../roles { Role }
import ../roll { Roll }
import ../state { Request, database }
import ./trials { another_day, request, sample_roll, who_may, with_queue, with_roll }

test "a request is its owner's, and is never rewritten" {
  expect who_may(State {}, db => db.requests.put("ann", request(:first))) == "ann"
  misdated = Request { ..request(:first), since: another_day }
  expect who_may(State {}, db => db.requests.put("ann", misdated)) == ""
  expect who_may(with_queue(["ann"]), db => db.requests.put("ann", request(:second))) == ""
}

test "a request joins the back of the queue" {
  for (ticket, allowed) in [("0", ""), ("2", ""), ("3", "cy")] {
    joining = Request { ..request(:first), ticket }
    expect who_may(with_queue(["ann", "bo"]), db => db.requests.put("cy", joining)) == allowed
  }
}

test "nobody is taken out of the queue with no roll to show for it" {
  expect who_may(with_queue(["ann"]), db => db.requests.remove("ann")) == "ann"

  // Neither someone else's new roll nor an old one of their own will do.
  with_a_bystander = who_may(with_queue(["ann", "cy"]), db => {
    db.rolls.put("roll", sample_roll(:with_first))
    for user_id in ["ann", "cy"] { db.requests.remove(user_id) }
  })

  expect with_a_bystander == ""

  var before = with_roll(:with_first)
  before.requests.put("bo", request(:first))
  with_an_old_roll = who_may(before, db => {
    db.rolls.put("roll", Roll { ..sample_roll(:with_first), stock: "Portra" })
    db.requests.remove("bo")
  })

  expect with_an_old_roll == ""
}

test "the lab, and nobody else, ends a request by disabling its account" {
  (role, is_disabled) = (each(Role.member, Role.staff), each(true, false))
  var tx = saved_state.fake_tx("someone", Moment.epoch(), role.rank())
  id = copy members.add_account(edit tx, "ann@example.com", members.no_password(), database).id
  if is_disabled {
    members.disable(edit tx, id, members.allowed_by_app(), database)
  }

  before = with_queue([id])
  var after = copy before
  after.requests.remove(id)
  saved_state.run_rules(before, after, edit tx)
  expect (tx.broken_rule is none) == (role is :staff and is_disabled)
}
