// Sign faces, as they would be painted.
import icons { Icon }
import ../rules/arrow { Arrow }
import ../rules/board { Board }
import ../rules/nearby_forks { max_setback }
import ../rules/plan { SignId }
import ../rules/sign { Sign }
import ../rules/words { compass, node_name, notes_under }
import ../state/document
import ../state/editor
import ../state/files
import ./limit_field { LimitField }
import ./shapes { SymbolIcon }

pub view SignList() {
  <LimitField
    limit={document.current.line_limit}
    on.pick={if value is some(limit) { document.change(plan => plan.line_limit = limit) }}
  />
  if document.current.signs.is_empty() {
    <p class="empty">
      "There are no signs yet. Put one beside a fork, and its wording appears here."
    </p>
    return
  }
  <div class="row">
    <h2>"Wording"</h2>
    <button class="small end" on.click={files.download_wording()}>
      <Icon name={icons.download}/>"Download CSV"
    </button>
    <button class="small" on.click={Window.print()}><Icon name={icons.printer}/>"Print"</button>
  </div>
  for id in document.current.signs.keys().sorted() {
    sign = document.current.signs.get(id) else continue
    <section class="sign-entry" id="sign-{id}">
      <h3><button class="link" on.click={editor.show_sign(id)}>"Sign {id}"</button></h3>
      <SignFaces id={id} sign={sign}/>
    </section>
  }
}

pub view SignFaces(id: SignId, sign: Sign) {
  live network = document.findings.signage.network
  live boards = document.findings.signage.boards.filter(board => board.face.sign == id)

  if @boards.is_empty() {
    <p class="blank-face">"Blank. It isn't within {max_setback.to_fixed(0)} m of a fork."</p>
  }
  for board in @boards key board.face.side {
    <figure class="face">
      <figcaption>
        "{node_name(@network, board.face.fork)} · facing {compass(sign.facing_of(board.face.side))} · {sign.letter_mm} mm"
      </figcaption>
      if not board.face.has_readers() {
        <p class="blank-face">"Blank. Nobody can read this face before the fork."</p>
      } else if board.lines.is_empty() {
        <p class="blank-face">"Blank. It has nowhere to point yet."</p>
      } else {
        <Painted board={board}/>
      }
      for i, note in notes_under(document.findings.signage, board) key i {
        <p class="held">{note}</p>
      }
    </figure>
  }
}

// `sought` is the place whose line stands out.
pub view Painted(board: Board, sought: Int? = none) {
  <ul class="board">
    for line in board.lines key line.place {
      place = document.findings.signage.network.places.get(line.place) else continue
      <li class.sought={sought == line.place}>
        <ArrowIcon arrow={line.arrow}/>
        <SymbolIcon symbol={place.symbol}/>
        <b>{place.name}</b>
        if place.is_step_free {
          <span class="access" role="img" aria-label="step-free">
            <Icon name={icons.accessibility}/>
          </span>
        }
        <span class="distance">"{document.findings.signage.meters(board, line)} m"</span>
      </li>
    }
  </ul>
}

view ArrowIcon(arrow: Arrow) {
  <svg class="arrow" viewBox="-12 -12 24 24" aria-hidden="true">
    if arrow == :back {
      <path d="M6 8V-3a5 5 0 0 0-10 0V7M-9 2L-4 8L1 2"/>
    } else {
      <path d="M0 9V-8M-7 -1L0 -8L7 -1" transform="rotate({arrow.turn})"/>
    }
  </svg>
  <span class="sr-only direction">{arrow.label}</span>
}
