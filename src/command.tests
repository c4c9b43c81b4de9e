// Runs the real main on a simulated machine, with the files that several tests share.
import server/scenarios { write_file }
import ./main

pub fn with_tool(body: fn()) { scenarios.run(main.main, autostart: false, body) }

const yard = embed "../test/yard/"

pub fn write_yard() {
  for (name, contents) in yard { write_file("yard/{name}", contents) }
}

// Small fills, each with its matte. A test that needs other grays gives them another name.
pub fn write_images() {
  write_file("a.pgm", "P2\n2 1\n255\n10 20\n")
  write_file("m.pgm", "P2\n2 1\n255\n30 20\n")
  write_file("veil.pgm", "P2\n2 1\n255\n50 100\n")
  write_file("veil_matte.pgm", "P2\n2 1\n255\n102 204\n")
  write_file("paint.pgm", "P2\n6 1\n255\n200 255 100 90 78 0\n")
  write_file("paint_matte.pgm", "P2\n6 1\n255\n51 102 255 0 85 204\n")
}
