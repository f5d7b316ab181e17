// A courtyard as an SVG file. The file carries its exact plan, so it can be opened and changed
// again.
import ./courtyard { Courtyard }
import ./frame { Frame }
import ./garden { Garden }
import ./masonry { CutOff }
import ./path
import ./picture { Picture }
import ./plan

const plan_label = "Girih plan: "

pub fn read(file: Str) -> Courtyard? {
  (_, some(rest)) = file.cut_text("<desc>{plan_label}") else return none
  (text, some(_)) = rest.cut_text("</desc>") else return none
  plan.read(text)
}

pub view Drawing(courtyard: Courtyard) {
  paper = Frame.cut_off(courtyard.tiles, courtyard.wall, 130.0)

  <svg viewBox={paper.view_box()}>
    <title>"Courtyard of Woven Stars"</title>
    <desc>"{plan_label}{plan.write(courtyard)}"</desc>
    <path d={border(paper, 0.0)} fill="#16214a"/>
    <g fill="none" stroke="#f0b840">
      <path d={border(paper, 34.0)} stroke-width="5"/>
      <path d={border(paper, 48.0)} stroke-width="1.5"/>
    </g>
    <CutOff wall={courtyard.wall} number={0}>
      <Garden picture={Picture(courtyard.tiles, courtyard.wall)}/>
    </CutOff>
  </svg>
}

fn border(paper: Frame, inset: F64) -> Text {
  path.box(paper.corner() + inset, paper.corner() + paper.size - inset)
}
