// Where a roll's holder should send it.
import ../../src/rolls { Details }
import ./roll_track { second_name }

pub view ParcelLabel(details: Details) {
  if details.send_to is some(parcel) {
    <div class="parcel-label">
      <small class="muted">"Send it to"</small>
      <strong>{parcel.name}</strong>
      if parcel.address.is_blank() {
        <p>"Hand it in, or ask the lab for its address."</p>
      } else {
        <address>{parcel.address}</address>
      }
    </div>
  }
  if details.has_address_changed {
    <p class="alert warning">
      "{second_name(details.summary)}'s address has changed. Any label that you've already written may have the old one."
    </p>
  }
}
