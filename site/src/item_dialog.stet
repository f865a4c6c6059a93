// The dialog in which a river or a layer is added, changed or removed.
import widgets/dialog { Dialog }

// `noun` is what the item is called, and the children are its fields. Save and Remove are refused
// if `is_stale` says that another tab has changed it. The caller gives its own refusals in
// `problem`.
pub view ItemDialog(
  noun: Str,
  is_new: Bool,
  is_stale: fn() -> Bool,
  edit problem: Text,
  children: view(),
  on.save,
  on.remove,
  on.close,
) {
  live title = if is_new { "Add a {noun}" } else { "Change a {noun}" }

  fn refuse_stale() {
    @problem = "This {noun} has been changed in another tab. Cancel, and open it again."
  }

  fn save() {
    if is_stale() { refuse_stale() } else { on.save() }
  }

  fn remove() {
    if is_stale() { refuse_stale() } else { on.remove() }
  }

  <Dialog aria-label={@title} on.close={on.close()}>
    <form on.submit={save()}>
      <h3>{@title}</h3>
      children()
      if @problem != "" { <p role="alert" class="alert danger">{@problem}</p> }
      <footer>
        if not is_new {
          <button type="button" class="danger" on.click={remove()}>"Remove"</button>
        }
        <button type="button" on.click={on.close()}>"Cancel"</button>
        <button class="primary">"Save"</button>
      </footer>
    </form>
  </Dialog>
}
