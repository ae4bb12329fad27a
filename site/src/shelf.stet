// The pieces that a person composed, and that a scene, a link or another of these then replaced.
import json { Json }
import ./piece { Piece }
import ./scenes { Scene }

// The latest comes first. `unreadable` has the text of those that couldn't be read, which another
// version of the page may have written.
pub type Shelf { pub readonly pieces: List<Piece>, pub readonly unreadable: List<Text> = [] }
  // Nothing leaves the shelf unless it's removed.
  claim every method except [remove, remove_unreadable] {
    @unreadable == old @unreadable and every piece in old @pieces { @pieces.has(piece) }
  }

pub Shelf is Json { is_saved = true }

pub fn Shelf.new() -> Shelf { Shelf { pieces: [] } }

data Stored is Json { pieces: List<json.RawJson>, unreadable: List<Text> = [] }

// If it can't be read whole, each piece is read by itself, so a damaged one takes no others with
// it.
pub fn read_shelf(text: Str) -> Shelf? {
  if json.try_decode<Shelf>(text) is some(whole) { return whole }
  stored = try json.try_decode<Stored>(text)
  texts = stored.pieces.map(piece => piece.json())
  Shelf {
    pieces: texts.filter_map(piece => json.try_decode<Piece>(piece)),
    unreadable: texts.filter(piece => json.try_decode<Piece>(piece) is none) + stored.unreadable,
  }
}

// Returns false if there's no need, since the piece can already be opened again.
pub fn Shelf.add(edit self, piece: Piece) -> Bool {
  claim @pieces.has(piece) or any scene: Scene { scene.piece() == piece }

  if @pieces.has(piece) or Scene.all.any(scene => scene.piece() == piece) { return false }
  @pieces.insert(0, piece)
  true
}

// This goes by the piece and not by its place, since another tab may have changed the list.
pub fn Shelf.remove(edit self, piece: Piece) {
  claim @pieces == (old @pieces).filter(other => other != piece)
  claim @unreadable == old @unreadable

  @pieces.retain(other => other != piece)
}

pub fn Shelf.remove_unreadable(edit self) {
  claim @pieces == old @pieces

  @unreadable.clear()
}
