import ./assembler
import ./image { Image }

// Assembles a program that's written with `|` between its lines.
pub fn assembled(source: Str) -> Image { assembler.assemble(source.replace("|", "\n")) }
