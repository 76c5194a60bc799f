// Runs the real main on a simulated machine, for the tests in end_to_end/.
import server/scenarios { write_file }
import ./end_to_end/inputs { free_inks, line_and_field, png_of, red_then_black }
import ./picture/plain_pictures { drawn }

// The machine starts with a picture, in.png, and a list, inks, whose two inks can go in either
// order.
pub fn with_tool(scene: fn()) {
  scenarios.run(main, autostart: false, files: [("inks", free_inks)], () => {
    write_file("in.png", png_of(drawn(line_and_field)))
    scene()
  })
}

// In these rows, 0 is rojo and 1 is negro, which has to go last.
pub fn with_picture(rows: [Str], scene: fn()) {
  with_tool(() => {
    write_file("in.png", png_of(drawn(rows)))
    write_file("inks", red_then_black)
    scene()
  })
}
