// A cord is a braid's surface together with a setup, which gives each thread its color.
import ./surface { Place, Surface }

// A color is named by its position in the braider's list of colors.
pub type Color = Size

// A setup is a list with one color for each thread. Stitches have no color of their own, so a
// thread can't change its color along the cord.
pub fn color_at(surface: Surface, setup: [Color], place: Place) -> Color {
  require setup.size == surface.thread_count

  setup[surface.thread_at(place)]
}
