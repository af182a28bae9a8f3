// What the dialogs' forms share.

// A form's draft is kept until it's saved or reset, so Cancel resets it. `children` is for a
// `RemoveButton`.
pub view FormFooter(submit_label: Str = "Save", on.close, children: view()) {
  <footer>
    <button class="primary">{submit_label}</button>
    <button
      type="button"
      on.click={
        form.reset()
        on.close()
      }
    >
      "Cancel"
    </button>
    children()
  </footer>
}

// If the removal is refused, the dialog stays open with what was typed.
pub view RemoveButton(label: Str, on.remove, on.close) {
  <button
    type="button"
    class="ghost danger end"
    on.click={
      await on.remove()
      form.reset()
      await on.close()
    }
  >
    {label}
  </button>
}
