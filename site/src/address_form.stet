// A photographer's own postal address, and the lab's.
import editing { Draft }
import widgets/toasts
import ../../share/joining { anyone_may_join }
import ../../src/addresses { Address }
import ../../src/lab

pub view AddressForm(address: Address) {
  var draft = Draft.of(address)

  <form
    class="short-form"
    edits={edit @draft}
    key={1}
    on.submit={
      await Server.addresses.change(form)
      toasts.show("Your address has been saved.", kind: :success)
    }
  >
    <label>
      "Postal address"
      <textarea value={edit @draft} rows="4" autocomplete="street-address"></textarea>
    </label>
    <small class="muted">
      "You only need this to go second. Your partner sees it until they've posted you the roll. If you waited in the queue, you confirm first."
    </small>
    <p class="alert warning">
      if anyone_may_join {
        "Anyone can join, and be the stranger who sees this address. "
      } else {
        "The partner who sees this address is a stranger. "
      }
      "Consider giving a work address or a post office box."
    </p>
    <button>"Save address"</button>
  </form>
}

pub view LabAddressForm(address: Address) {
  var draft = Draft.of(address)

  <form
    class="short-form"
    edits={edit @draft}
    key={1}
    on.submit={
      await Server.lab.change_address(form)
      toasts.show("The lab's address has been saved.", kind: :success)
    }
  >
    <label>
      "Where should finished rolls be sent?" <textarea value={edit @draft} rows="4"></textarea>
    </label>
    <button class="primary">"Save address"</button>
  </form>
}
