// What the player is told about the links that they've just opened or pasted.
import ./link { Found }

// What came of the latest links, until the player moves on.
pub var text = ""

pub fn announce(new_count: Int, cut_count: Int) { @text = report(new_count, cut_count) }

pub fn clear() { @text = "" }

// What's the matter with a text that has no friend's link in it.
pub fn refusal(found: Found) -> Text {
  if found.cut_count > 0 { return report(0, found.cut_count) }
  if found.sorters.is_empty() {
    return "That link has no line in it, or it’s been cut short. Ask your friend to copy it again."
  }

  "That’s your own link. Send it to a friend, and have them send theirs back."
}

fn report(new_count: Int, cut_count: Int) -> Text {
  added = if new_count == 0 {
    "No new friends"
  } else {
    new_count.with_noun("new friend", "new friends")
  }

  match cut_count {
    0 => "{added}."
    1 => "{added}. 1 link was cut short, so ask for it again."
    else => "{added}. {cut_count.with_commas()} links were cut short, so ask for them again."
  }
}
