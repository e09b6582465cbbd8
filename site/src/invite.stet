// The ways to get a friend's line: send them yours, paste theirs, or let them play here.
import icons { Icon }
import widgets/toasts
import ./fresh_start
import ./link
import ./names
import ./receiving
import ./saved_book
import ./sending

pub view Invite() {
  <section class="invite">
    <Send/>
    <Paste/>
    <div>
      <h2>"Side by side?"</h2>
      <p class="muted">
        "Give your name, and let them take a turn here. No peeking at each other’s calls."
      </p>
      <button on.click={fresh_start.hand_over()}>"Pass this device"</button>
    </div>
  </section>
}

view Send() {
  var typed = ""

  // The saved name has no spaces at its ends, but the field has to keep one that was just typed.
  live shown = if link.tidy_name(@typed) == saved_book.name { @typed } else { saved_book.name }

  action copy_link() {
    skip if running

    address = sending.make_link() else return
    if await Clipboard.write(address) {
      toasts.show("Your link is copied.", kind: :success)
    } else {
      toasts.show(
        "This browser wouldn’t copy it. Here it is to copy by hand: {address}",
        duration: 0s,
      )
    }
  }

  <form on.submit={copy_link()}>
    <h2>"Send your line"</h2>
    <p class="muted">
      "They sort their own fruit, and then see the crate. The link holds just your name and line."
    </p>
    <div class="entry">
      <input
        aria-label="Your name"
        placeholder="Your name"
        autocomplete="given-name"
        maxlength={link.max_name_length}
        value={@shown}
        on.input={
          @typed = value
          saved_book.set_name(value)
        }
      />
      <button class="primary"><Icon name={icons.link}/>"Copy my link"</button>
    </div>
  </form>
}

pub view SendGroup() {
  // A group's link can be too long for a notice, so one that the browser won't copy is shown here.
  var uncopied: Text? = none

  action copy_link() {
    skip if running

    address = sending.make_group_link() else return
    is_copied = await Clipboard.write(address)
    @uncopied = if is_copied { none } else { address }
    if is_copied { toasts.show("The group’s link is copied.", kind: :success) }
  }

  // It would be the link of a group that's no longer the one on show.
  task drop_stale_link {
    restart on saved_book.seated, saved_book.name

    @uncopied = none
  }

  <div class="send-group">
    <button on.click={copy_link()}><Icon name={icons.link}/>"Copy the group’s link"</button>
    <p class="muted">
      "It holds just the names and lines of those seated."
      if saved_book.is_seated and names.shows_nothing(saved_book.name) {
        " Give your name below, or you’ll go without one."
      }
    </p>
    if @uncopied is some(address) {
      <p role="alert">"This browser wouldn’t copy it. Here it is to copy by hand:"</p>
      <p class="address">{address}</p>
    }
  </div>
}

view Paste() {
  var pasted = ""
  var problem: Text? = none

  fn open() {
    @problem = receiving.receive(@pasted)
    if @problem is none {
      @pasted = ""
      Window.scroll_to("shop")
    }
  }

  <form on.submit={open()}>
    <h2>"Got theirs?"</h2>
    <p class="muted">"Open their link in this browser, or paste it here. A whole chat will do."</p>
    <div class="entry">
      <input
        aria-label="A friend’s link"
        placeholder="A friend’s link"
        value={edit @pasted}
        on.input={@problem = none}
      />
      <button disabled={@pasted.is_blank()}>"Compare"</button>
    </div>
    if @problem is some(text) { <p role="alert">{text}</p> }
  </form>
}
