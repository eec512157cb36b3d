// The row of pieces to choose from.
import widgets/tabs
import ../progress
import ../rules/pieces { Piece }
import ../setup
import ./stars { Stars }

pub view Program() {
  <tabs.Tabs
    id="program"
    class="program"
    aria-label="Pieces"
    items={Piece.all}
    selected={setup.piece}
    on.select={setup.open(value)}
  >
    view label(piece) {
      <span class="billing" data-tip={piece.title}>
        if piece == :encore {
          <span class="numeral">{piece.title}</span>
        } else {
          <span class="numeral">"{Int(piece) + 1}"</span>
          <span class="sr-only">{piece.title}</span>
          <Stars points={progress.top_points(piece)}/>
        }
      </span>
    }
  </tabs.Tabs>
}
