// A grid with a dot for each pair of poses that's connected.
import ../art/drawing { posed }
import ../state/studio
import ./sketch { StickFigure }

const cell = 20
const name_width = 84
const heading_height = 28
const longest_name = 13

// `promised` has the pairs to show as about to be connected.
pub view ConnectionMap(promised: [(Int, Int)]) {
  live known = studio.connections
  live side = cell * @known.poses.size
  live promised_pairs = Set.of(promised)

  <svg
    class="paper"
    viewBox="{-name_width} {-heading_height} {name_width + @side + 6} {heading_height + @side + 6}"
    style.max-width="{(name_width + @side) * 2}px"
    role="img"
    aria-label="A grid of which drawings lead to which"
  >
    for i, id in @known.poses key id {
      <text x="-5" y={i * cell + 13}>{shortened(studio.name_of(id))}</text>
      <StickFigure
        transform="translate({i * cell + cell / 2} -2) scale(0.125)"
        drawing={posed(studio.figure_of(id))}
      />
    }
    <path class="apart" d={dots(@known.poses, (from, to) => not @known.connects(from, to))}/>
    <path class="connected" d={dots(@known.poses, (from, to) => @known.connects(from, to))}/>
    <path class="promised" d={dots(@known.poses, (from, to) => @promised_pairs.has((from, to)))}/>
  </svg>
}

fn shortened(name: Str) -> Text {
  if name.char_count() <= longest_name { return name }
  var short = ""
  for letter in name.chars {
    if short.char_count() < longest_name - 1 { short.push_char(letter) }
  }

  "{short}…"
}

// Each dot is a line of no length with round ends, so that one path can draw thousands.
fn dots(poses: [Int], is_marked: fn(Int, Int) -> Bool) -> Text {
  var path = ""
  for row, from in poses {
    for column, to in poses {
      if from != to and is_marked(from, to) {
        path.add("M{column * cell + cell / 2} {row * cell + cell / 2}h0")
      }
    }
  }

  path
}
