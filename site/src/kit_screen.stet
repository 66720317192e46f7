// A photographer's cameras and postal address.
import calls
import icons { Icon }
import widgets/dialog
import ../../share/film { speeds }
import ../../src/cameras { OwnCamera }
import ./address_form { AddressForm }
import ./camera_forms { CameraEditor, NewCameraDialog }
import ./layout { Shell }
import ../../src/addresses

view KitScreen() at "/kit" in Shell {
  live kit = await Server.cameras.mine()
  live address = await Server.addresses.mine()
  var is_adding = false

  <title>"Your kit"</title>
  <header>
    <hgroup>
      <h1>"Your kit"</h1>
      <p>"We only pair you with someone whose camera takes the same film."</p>
    </hgroup>
    <button class="primary" on.click={@is_adding = true}>
      <Icon name={icons.plus}/>"Add a camera"
    </button>
  </header>
  if @kit.is_empty() { <p class="empty">"You haven't listed a camera yet."</p> }
  <ul class="tiles">
    for own in @kit { <CameraCard own={own}/> }
  </ul>
  <section>
    <h2>"Where to send you a roll"</h2>
    <AddressForm address={@address}/>
  </section>
  if @is_adding { <NewCameraDialog on.close={@is_adding = false}/> }
}

view CameraCard(own: OwnCamera) {
  live camera = own.camera
  live decision = calls.deciding_on(own)
  var is_editing = false

  <li class="card stack camera">
    <hgroup>
      <h2>{@camera.name}</h2>
      <p>{@camera.film_text()}</p>
    </hgroup>
    <div class="speed-scale" aria-hidden="true">
      for speed in speeds {
        <span class.accepted={@camera.accepts(@camera.size, speed)}>"{speed}"</span>
      }
    </div>
    <div class="row">
      <button class="small" aria-label="Edit {@camera.name}" on.click={@is_editing = true}>
        "Edit"
      </button>
      <button
        class="small ghost"
        aria-label="Remove {@camera.name}"
        on.click={
          if await dialog.confirm(
            "Remove {@camera.name}?",
            accept: "Remove it",
            is_destructive: true,
          ) {
            await Server.cameras.remove(@decision.seen)
          }
        }
      >
        "Remove"
      </button>
    </div>
    if @is_editing { <CameraEditor own={own} on.close={@is_editing = false}/> }
  </li>
}
