// A whole piece fits in the part of a link that follows the "#", so sharing needs no server.
import codec
import json
import ./piece { Piece }

pub const prefix = "piece="

pub fn fragment_for(piece: Piece) -> Text { "{prefix}{codec.base64_url(json.encode(piece))}" }

// Anyone can write a link, so this gives none unless the piece keeps all of its type's rules.
pub fn piece_in(fragment: Str) -> Piece? {
  bytes = try codec.from_base64(try fragment.strip_prefix(prefix))
  json.try_decode<Piece>(try bytes.utf8())
}
