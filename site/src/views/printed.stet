// Draws a typeset formula. It's laid out by CSS, so it needs no font for mathematics.
import ../formula/typeset { Piece }
import ./symbol { Symbol }

// Views that nest much deeper than this overflow the browser's stack.
const deepest = 30

// A screen reader would lose the fractions, and has the formula's field to read instead.
pub view Printed(piece: Piece) {
  if piece.depth() > deepest {
    <p class="note">"This formula has too many levels to print here."</p>
  } else {
    <div class="printed" aria-hidden="true"><span class="whole"><Part piece={piece}/></span></div>
  }
}

view Part(piece: Piece) {
  match piece {
    :text(text) => <span>{text}</span>
    :symbol(name, position) => <Symbol name={name} position={position}/>
    :sign(sign) => <span class="sign">{sign}</span>
    :function(function) => <span>{function.name}</span>
    :row(pieces) => <span class="run">
      for i, part in pieces key i { <Part piece={part}/> }
    </span>
    :fraction(above, below) => {
      <span class="fraction">
        <span class="run"><Part piece={above}/></span>
        <span class="run below"><Part piece={below}/></span>
      </span>
    }
    :power(base, exponent) => {
      <span class="run">
        <Part piece={base}/><span class="run exponent"><Part piece={exponent}/></span>
      </span>
    }
    :root(inside) => {
      <span class="run root">
        <svg viewBox="0 0 10 20" preserveAspectRatio="none">
          <path d="M0 13 L2.5 11.5 L6 20 L10 0"/>
        </svg>
        <span class="run radicand"><Part piece={inside}/></span>
      </span>
    }
    :bars(inside) => <span class="run bars"><Part piece={inside}/></span>
    :brackets(inside) => <span class="run brackets"><Part piece={inside}/></span>
  }
}
