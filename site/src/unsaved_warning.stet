import ./holds

// This takes its own room in the page, so that it covers nothing, and it can't be dismissed.
pub view UnsavedWarning(...p) {
  if holds.is_unsaved {
    <p class="alert warning unsaved" ...>
      "Your latest changes to the holds aren't saved. A reload will lose them."
    </p>
  }
}
