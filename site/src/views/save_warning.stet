// Stays on the page for as long as what it shows isn't what's saved.
import ../state/notebook

pub view SaveWarning() {
  if notebook.is_unsaved {
    <p class="alert warning" role="alert">
      "Your latest corrections couldn't be saved in this browser, and will be lost if you leave. It tries again at your next correction."
    </p>
  } else if notebook.is_unreadable {
    <p class="alert warning" role="alert">
      "Corrections that were saved in this browser can't be read, so they aren't shown. If you make a new one, they'll be set aside."
    </p>
  }
}
