// The row of pieces to choose from.
import widgets/tabs
import ../rules/pieces { Piece }
import ../setup

pub view Program() {
  <tabs.Tabs
    id="program"
    class="program"
    aria-label="Pieces"
    items={Piece.all}
    selected={setup.piece}
    on.select={setup.open(value)}
  >
    view label(piece) {
      <span class="numeral" data-tip={piece.title}>"{Int(piece) + 1}"</span>
      <span class="sr-only">". {piece.title}"</span>
    }
  </tabs.Tabs>
}
