import test_tabs { css }
import server/scenarios { becomes_true }
import ./account { signed_in }
import ./journey { Swap, swap_at }
import ./main { play }
import ./people { id_of }
import ./queue { ask_as, photographer }
import ./roll_mail { mail_about }
import ./rolls

with scenarios

// Bo has been taken from the queue for Ann's roll, and has yet to confirm.
pub fn unconfirmed_swap() -> Swap {
  (ann, bo) = (photographer("Ann"), photographer("Bo"))
  _ = ask_as(bo, :second)
  id = ask_as(ann, :first) else panic("they suit each other")
  Swap { ann, bo, lab: signed_in("admin"), id }
}

// ## Confirming

test "a second who is taken from the queue is asked to confirm, and then the first is told" {
  play(() => {
    (ann, bo) = (photographer("Ann"), photographer("Bo"))
    _ = ask_as(bo, :second)
    expect mail_about(["Ann", "Bo"], () => { _ = ask_as(ann, :first) })
      == ["Bo: Roll 1: we've found you a partner, so please confirm that you're still in."]

    confirming = Server.seconds.confirm(ann.send(Server.rolls.mine())[0].id)
    expect mail_about(["Ann", "Bo"], () => bo.send(confirming))
      == ["Ann: Roll 1: your partner has confirmed, so you can post it."]
    expect bo.send(confirming) fails e and e.kind is :forbidden
  })
}

test "until the second confirms, their address is withheld and the roll can't be sent"
    with test_tabs {
  play(() => {
    swap = unconfirmed_swap()
    (ann, bo) = (swap.ann.open_tab("/rolls/{swap.id}"), swap.bo.open_tab("/"))
    expect ann.has_text(css(".next-step"), "Bo has yet to confirm")
    expect not ann.received_text().contains("1 Bo Street") and not ann.is_visible("Mark as sent")
    expect swap.move_on_from(:with_first) fails e and e.message.contains("has confirmed")
    for other in [swap.ann, swap.lab] {
      expect other.send(Server.seconds.confirm(swap.id)) fails e and e.kind is :forbidden
    }

    expect bo.texts(css(".badge.primary")) == ["Confirm that you're still in"]
    bo.visit("/rolls/{swap.id}")
    expect bo.has_text(css(".next-step"), "Are you still in?")
    bo.click("I'm still in")
    expect bo.is_visible("Ann is shooting") and not bo.is_visible("I'm still in")
    expect becomes_true(15s, () => ann.texts(css("address")) == ["1 Bo Street"])
    swap.move_on_from(:with_first)
  })
}

test "a second who is paired on asking needn't confirm" {
  play(() => {
    swap = swap_at(:with_first)
    expect swap.ann.send(Server.rolls.one(swap.id)).send_to?.address == "1 Bo Street"
    expect not swap.bo.send(Server.rolls.one(swap.id)).may_confirm
  })
}

test "a roll isn't sent to a disabled second who never confirmed" with test_tabs {
  play(() => {
    swap = unconfirmed_swap()
    swap.lab.send(Server.people.set_disabled(id_of(swap.lab, "Bo"), true))
    ann = swap.ann.open_tab("/rolls/{swap.id}")
    expect ann.has_text(css(".next-step"), "Bo is unavailable")
    expect not ann.screen().contains("as sent")
    expect swap.move_on_from(:with_first) fails e and e.kind is :forbidden
  })
}
