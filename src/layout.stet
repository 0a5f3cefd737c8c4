// An order for one side's glyphs in which each lane keeps to one class for several Rows running.
import ./font { GlyphId, ids_below }
import ./grid { Picks }
import ./kerning { Classes }
import ./lanes { lanes }

// A class of up to this many glyphs goes in one lane.
pub const small_class = 8

// Some glyphs of one class.
pub data Piece { class: Size, glyphs: [GlyphId] }

// A group is 32 pieces side by side. Its first slot has the first glyph of each, and so on.
// Whatever is left over names the filler, so pieces of like size should be together.
pub data Layout {
  groups: List<Picks> = [],  // the classes in each group
  slots: List<Picks> = [],   // the glyphs in each slot
  group_of_slot: List<u32> = [],
}

pub fn Layout.of(pieces: [Piece], classes: Classes) -> Layout {
  var layout = Layout {}
  for group in pieces.chunks(lanes) {
    for depth in 0..(group.map(piece => piece.glyphs.size).max() else 0) {
      var slot = [u32(classes.class_of.size); lanes]
      for k, piece in group {
        if piece.glyphs.get(depth) is some(glyph) { slot[k] = u32(glyph) }
      }

      layout.slots.push(slot)
      layout.group_of_slot.push(u32(layout.groups.size))
    }

    layout.groups.push(grid.picks_of(group.map(piece => piece.class), classes.members.size))
  }

  layout
}

// Every class as one piece, largest first.
pub fn by_size(classes: Classes) -> List<Piece> {
  var order = ids_below(classes.members.size)
  order.sort_by_int(class => -classes.members[class].size)
  order.map(class => Piece { class, glyphs: classes.members[class] })
}
