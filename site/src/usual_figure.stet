// Shows a firing's or a batch's figure against usual, and flags a low one.
import ./usual { is_suspect }
import ./words

pub const usual_meaning = "“Against usual” is how many points greener the pots were than their spots usually give. It's only a hint, and a dash means too few pots to compare."

pub view UsualFigure(figure: Int?, is_set_aside: Bool) {
  <span class="against-usual">
    {figure.map(gap => words.signed(gap)) else "–"}
    if is_suspect(figure, is_set_aside) { " " <span class="badge danger">"Suspect"</span> }
  </span>
}
