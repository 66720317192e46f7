// The dialogs that add a camera and edit one.
import editing { Draft }
import ../../share/film { Camera, FilmSize, speeds }
import ../../src/cameras { OwnCamera }
import ./layout { DialogButtons, Field, Modal, modal_form }

pub view NewCameraDialog(on.close) {
  var draft = Draft<Camera>.blank().preset((edit new) => {
    new.size.set(:size_135)
    new.slowest.set(25)
    new.fastest.set(1600)
  })

  <Modal aria-label="New camera" on.close={on.close()}>
    <form
      id={modal_form}
      edits={edit @draft}
      key={1}
      on.submit={
        _ = await Server.cameras.add(form)
        on.close()
      }
    >
      <h2>"New camera"</h2>
      <CameraFields camera={edit @draft}/>
      <DialogButtons accept="Add to my kit" on.cancel={on.close()}/>
    </form>
  </Modal>
}

pub view CameraEditor(own: OwnCamera, on.close) {
  var draft = Draft.of(own.camera)

  <Modal aria-label="Edit camera" on.close={on.close()}>
    <form
      id={modal_form}
      edits={edit @draft}
      key={own.id}
      on.submit={
        await Server.cameras.change(own.id, form)
        on.close()
      }
    >
      <h2>"Edit camera"</h2>
      <CameraFields camera={edit @draft}/>
      <DialogButtons accept="Save" on.cancel={on.close()}/>
    </form>
  </Modal>
}

view CameraFields(edit camera: Draft<Camera>) {
  <Field label="Make and model" value={edit @camera.name} placeholder="Pentax K1000" autofocus/>
  <div class="field-row">
    <label>
      "Film size"
      <select value={edit @camera.size}>
        for size in FilmSize.all { <option value={size.name}>{size.label}</option> }
      </select>
    </label>
    <label>
      "Slowest ISO"
      <select value={edit @camera.slowest}>
        for speed in speeds { <option value="{speed}">"{speed}"</option> }
      </select>
    </label>
    <label>
      "Fastest ISO"
      <select value={edit @camera.fastest}>
        for speed in speeds { <option value="{speed}">"{speed}"</option> }
      </select>
    </label>
  </div>
  <small>
    "Read the range off the ISO dial. If there's no dial, choose the speeds that you'd be happy to shoot."
  </small>
}
