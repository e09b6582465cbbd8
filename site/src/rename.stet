// The button and the dialog by which the player gives a friend another name.
import browser
import widgets/dialog
import ./friend { Friend }
import ./link
import ./on_show
import ./saved_book

pub view Rename(friend: Friend) {
  var is_open = false

  <button
    class="ghost small"
    on.click={
      // Their crate stays open now, even if another friend's link arrives in another tab.
      on_show.choose_rival(friend)
      @is_open = true
    }
  >
    "Rename"
  </button>
  if @is_open {
    <NameDialog friend={friend} on.close={@is_open = false}/>
  }
}

view NameDialog(friend: Friend, on.close) {
  var typed = friend.title()

  fn save() {
    saved_book.rename(friend, @typed)
    on.close()
  }

  <dialog.Dialog aria-labelledby="rename-title" on.close={on.close()}>
    <h2 id="rename-title">"Rename {friend.title()}"</h2>
    <form on.submit={save()}>
      <label>
        "Their name"
        <input
          autofocus
          autocomplete="off"
          maxlength={link.max_name_length}
          value={edit @typed}
          on.mount={element.select()}
        />
      </label>
      <p class="muted">"It stays in this browser. Leave it blank for the name that they sent."</p>
      <footer>
        <button type="button" on.click={on.close()}>"Cancel"</button>
        <button class="primary">"Save"</button>
      </footer>
    </form>
  </dialog.Dialog>
}
