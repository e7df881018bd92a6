// What the page lays over the sky, which the camera and the arrows have to keep clear of.
// A part is none while it isn't there.
import ./camera { Frame }

// The gauges are along the top, with any hint below them, and the buttons for a thumb are in the
// bottom right corner.
pub data Covers { gauges: Frame? = none, hint: Frame? = none, buttons: Frame? = none }
