// Asks before anything is removed from the earlier pieces.
import widgets/dialog
import ../piece { Piece }
import ../state/earlier
import ../state/saving

pub action ask_to_remove(piece: Piece, description: Text) {
  skip if running

  if await confirm("Remove this earlier piece?", description) { saving.discard_earlier(piece) }
}

pub action ask_to_remove_unreadable(description: Text) {
  skip if running

  if await confirm("Remove what couldn't be read?", description) { earlier.remove_unreadable() }
}

fn confirm(question: Str, description: Str) -> Bool {
  detail = "{description}. This can't be undone."
  await dialog.confirm(question, detail: detail, accept: "Remove", is_destructive: true)
}
