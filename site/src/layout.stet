// What the page lays over the sky, which the camera and the arrows have to keep clear of.
// measure.stet takes it from the page, and a part is none while it isn't there.
import ./camera { Frame }
import ./vector { Vector }

pub type Layout =
  // The title's words leave a room for the weaver.
  | title(room: Frame?)
  // This lasts from a night's start until the lovers meet, or to its end if they never do.
  | run(Covers)
  // The closing card is known by its top left corner. The sound button is in the top right.
  | finale(card: Vector?, sound_button: Frame?)

// The gauges are along the top, with any hint below them, and the buttons for a thumb are in the
// bottom right corner.
pub data Covers { gauges: Frame? = none, hint: Frame? = none, buttons: Frame? = none }
