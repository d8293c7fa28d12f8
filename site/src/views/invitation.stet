// A link to the evening that's being played, to send to a friend.
import icons { Icon }
import widgets/toasts
import ../state/address
import ../state/copying { Copier }

fn copy_link() {
  // Every move reads and writes the save, so this makes none.
  claim never uses Storage

  if await Copier.write(address.link) == :copied {
    toasts.show("The link was copied.", kind: :success)
  } else {
    toasts.show("The browser wouldn’t copy the link, so copy it by hand.", kind: :warning)
  }
}

pub view Invitation() {
  <div class="invitation">
    <button on.click={await copy_link()}><Icon name={icons.link}/>"Copy a link"</button>
    <p>{address.link}</p>
  </div>
}
