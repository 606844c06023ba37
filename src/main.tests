// Plays scenes with the real main, on a simulated machine. The tests that do so are in tests/, with
// a file for each topic. Their helpers are in commands.tests, machine.tests and drawn.tests there.
import server/scenarios { write_file }
import ./samples { standard_table }
import ./tests/commands { genes, proteins }

// Treats small files as it would large ones, which are read from disk and cut into many parts.
pub fn main_in_pieces() -> u8 {
  run_command_line(Sizes { min_streamed: 1, window: 200, part: 150, batch: 500, piece: 64 })
}

// With so narrow an alignment, each gene is a batch of its own.
pub fn main_in_batches() -> u8 {
  run_command_line(Sizes { min_streamed: 1, part: 16, batch: 1 })
}

pub fn with_program(program: concurrent fn() -> u8, scene: fn()) {
  scenarios.run(
    program,
    autostart: false,
    files: [("proteins", proteins), ("genes", genes)],
    () => {
      write_file("table", standard_table)
      scene()
    },
  )
}

pub fn with_tool(scene: fn()) { with_program(main, scene) }

// Plays the scene once with the real main, and once with its inputs in pieces.
pub fn with_either_program(scene: fn()) {
  if each(false, true) { with_program(main_in_pieces, scene) } else { with_tool(scene) }
}
