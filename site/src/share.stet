// Copying a link for a friend.
import browser
import widgets/toasts

// `text` has the link in it. If it can't be copied, the player is shown the link.
pub action put_on_clipboard(text: Text, link: Text) {
  skip if running

  if await Clipboard.write(text) {
    toasts.show("Copied. Paste it to a friend.", kind: :success)
  } else {
    toasts.show("This browser wouldn’t copy it. The link is {link}", kind: :warning)
  }
}
