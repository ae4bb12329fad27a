// The pieces that a person composed, and that a scene, a link or another of these then replaced.
import json { Json }
import ./piece { Piece }
import ./scenes { Scene }

// The latest comes first.
pub type Shelf { pub readonly pieces: List<Piece> }
  // Nothing is ever taken off the shelf.
  claim every method {
    every piece in old @pieces { @pieces.has(piece) }
  }

pub Shelf is Json

pub fn Shelf.new() -> Shelf { Shelf { pieces: [] } }

// Returns false if there's no need, since the piece can already be opened again.
pub fn Shelf.add(edit self, piece: Piece) -> Bool {
  claim @pieces.has(piece) or any scene: Scene { scene.piece() == piece }

  if @pieces.has(piece) or Scene.all.any(scene => scene.piece() == piece) { return false }
  @pieces.insert(0, piece)
  true
}
