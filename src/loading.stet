// Reads a font's file on all cores, a little at a time.
import cores
import io
import ./font { Font, Parser }

// Returns none if it isn't a regular file, or if anything is wrong. The caller then has to read it
// whole, which gives each mistake its line, and decides which to report first.
pub fn try_read(path: Path, part_size: Int = 1 << 20) -> Font? {
  {
    // A pipe can only be opened once.
    if io.stat(path)?.kind != :file { return none }
    file = io.open(path)
    file.fail_if_changed(() => read_parts(file, part_size))
  } catch _ {
    none
  }
}

fn read_parts(file: io.File, part_size: Int) -> Font {
  size = file.size()
  cuts = find_cuts(file, size, part_size) + [size].list()
  var head = Parser()
  file.read_with(max_bytes: cuts[0], piece => head.add(piece))

  parts = cores.map(List.filled_by(cuts.size - 1, i => (cuts[i], cuts[i + 1])), ((start, end)) => {
    var part = head.fork()
    file.read_with(at: start, max_bytes: end - start, piece => part.add(piece))
    part
  })

  for part in take parts { head.join(part) }
  head.finish()
}

// A part whose glyph line isn't this near its start is just left to the part before it.
const search_size = 16 << 10

// Where some glyph lines begin, about `part_size` apart.
fn find_cuts(file: io.File, size: Int, part_size: Int) -> List<Size> {
  var cuts = List<Size>()
  for at in 0..size by part_size {
    bytes = file.read_exact(at, min(min(search_size, part_size), size - at)) else break
    if bytes.find_bytes("\nglyph ") is some(offset) { cuts.push(at + offset + 1) }
  }

  cuts
}
