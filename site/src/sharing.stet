// Copying a link to the page.
import browser
import widgets/toasts

pub action copy_link(query: Text, subject: Text) {
  skip if running

  link = "{window.location.origin}{window.location.pathname}?{query}"
  if await Clipboard.write(link) {
    toasts.show("Copied a link to this {subject}.", kind: :success)
  } else {
    toasts.show("This browser wouldn't copy it. The link is {link}", duration: 0s)
  }
}
