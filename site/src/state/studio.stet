// The piece that's being composed.
import ../scenes { Scene }

pub var piece = Scene.first_light.piece()
