// A link that deals a friend the same day. It says nothing about the twins, and only a ledger
// that has shown a pair lets on that there's a trick.
import browser

import ../rules/day { DayId }

// A test's browser never refuses to copy, so the clipboard is behind a port that a test can fake.
pub port Copier {
  copy_text(text: Str) within forever -> copied | refused
}

pub data BrowserCopier {}

pub BrowserCopier is Copier {
  fn copy_text(self, text: Str) -> Copier.copy_text {
    claim (result is :copied) == Clipboard.write(text) returned true

    if await Clipboard.write(text) { :copied } else { :refused }
  }
}

pub view Share(id: DayId, has_pair: Bool) {
  // A browser may refuse to copy, and then the link is shown to be copied by hand.
  var refused_link: Text? = none
  var is_copied = false

  action copy_link() {
    skip if running

    link = "{window.location.origin}{window.location.pathname}?{id.kind.link_name}={id.seed}"
    @is_copied = (await Copier.copy_text(link)) is :copied
    @refused_link = if @is_copied { none } else { link }
  }

  <button on.click={copy_link()}>"Copy a link for a friend"</button>
  <span role="status">
    if @is_copied {
      if has_pair {
        "Copied. They'll get the same carts, so don't tell them the trick."
      } else {
        "Copied. They'll get the same carts."
      }
    }
    if @refused_link is some(link) { "Copy this by hand: {link}" }
  </span>
}
