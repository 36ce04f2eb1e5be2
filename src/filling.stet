// What it means for one image to be another with a fill, and why the cache can't tell them apart.
// This is only for claims.
import ./cache { Verdict, holds }
import ./cache_shape { Shape }
import ./image { Image }
import ./isa { Address }
import ./paths { leads_to, stack_after }

// The images are the same, but for any more padding at the end of the second.
pub spec fn is_filled(before: Image, after: Image) -> Bool {
  after.routines == before.routines
    and after.tables == before.tables
    and after.entry == before.entry
    and after.code.size >= before.code.size
    and after.code[..before.code.size] == before.code
    and every address in before.code.size..after.code.size { after.code[address] == isa.pad }
}

// Whatever is certain about a fetch in one image is certain in the other.
pub proof fn a_fill_keeps_each_verdict(
  before: Image,
  after: Image,
  shape: Shape,
  address: Address,
  verdict: Verdict,
) {
  require is_filled(before, after)
  claim holds(verdict, after, shape, address) == holds(verdict, before, shape, address)

  prove every path: List<Address> {
    leads_to(after, path, address) == leads_to(before, path, address)
  } by {
    a_fill_keeps_each_path(before, after, path, address)
  }
}

proof fn a_fill_keeps_each_path(before: Image, after: Image, path: [Address], address: Address) {
  require is_filled(before, after)
  claim leads_to(after, path, address) == leads_to(before, path, address)
  claim stack_after(after, path) == stack_after(before, path)

  if path.last() is some(last) {
    a_fill_keeps_each_path(before, after, path[..path.size - 1], last)
  }
}
