// What it means for one image to be another with a fill. This is only for claims.
import ./image { Image }
import ./isa

// The images are the same, but for any more padding at the end of the second.
pub spec fn is_filled(before: Image, after: Image) -> Bool {
  after.routines == before.routines
    and after.tables == before.tables
    and after.entry == before.entry
    and after.code.size >= before.code.size
    and after.code[..before.code.size] == before.code
    and every address in before.code.size..after.code.size { after.code[address] == isa.pad }
}
