// The tags that show a quote, in their usual size and in the large one for a small house.
import ./picture/layout { Area, Point }
import ./picture/occupant { in_two_lines }
import ./rules/quote { Quote }
import ./screen

// A quote's tags are stacked on `x`, with any warning on top. The usual ones are placed by the
// middle of the lowest, and the large ones by the top of the highest.
pub data Tags { quote: Quote, x: Int, usual_y: Int, large_top: Int }

// These fit the two sizes of type in tags.css.
const usual_letter_width = 9
const large_letter_width = 23
const large_line_height = 44

const large_gap = 6

data LargeTag { lines: List<Text>, top: Int }

fn LargeTag.width(self) -> Int {
  24 + large_letter_width * (@lines.map(line => line.char_count()).max() else 0)
}

fn LargeTag.height(self) -> Int { 8 + large_line_height * @lines.size }

fn large_tags(quote: Quote, top: Int) -> List<LargeTag> {
  var tags = List<LargeTag>()
  for phrase in quote.phrases() {
    next_top = tags.last().map(above => above.top + above.height() + large_gap) else top
    tags.push(LargeTag { lines: lines_of(phrase), top: next_top })
  }

  tags
}

// This keeps a large tag narrower than a room, and so clear of its neighbors.
fn lines_of(phrase: Text) -> List<Text> {
  if phrase.char_count() <= 8 { return [phrase] }
  (upper, lower) = in_two_lines(phrase)
  [upper, lower]
}

pub fn large_line_count(quote: Quote) -> Int { quote.phrases().flat_map(lines_of).size }

pub fn large_height(quote: Quote) -> Int {
  large_tags(quote, 0).sum(tag => tag.height() + large_gap) - large_gap
}

// What the large tags cover, when they're measured from this origin.
pub fn Tags.large_areas(self, origin: Point) -> List<Area> {
  large_tags(@quote, @large_top).map(tag => Area {
    top_left: origin.plus(F64(@x - tag.width() / 2), F64(tag.top)),
    width: tag.width(),
    height: tag.height(),
  })
}

// How many lines of words are drawn.
pub fn Tags.line_count(self) -> Int {
  if screen.lettering == :large { large_line_count(@quote) } else { @quote.phrases().size }
}

pub view PriceTags(tags: Tags?) {
  shown = tags else return

  match screen.lettering {
    :usual(growth) => <UsualTags tags={shown} growth={growth}/>
    :large => <LargeTags tags={shown}/>
  }
}

view UsualTags(tags: Tags, growth: F64) {
  live phrases = tags.quote.phrases()

  for i, phrase in @phrases key i {
    width = 16 + usual_letter_width * phrase.char_count()
    y = tags.usual_y - 38 * (@phrases.size - 1 - i)
    <g
      class="price-tag"
      class.stranding={i == 0 and tags.quote.stranded > 0}
      transform="translate({tags.x} {y}) scale({growth.to_fixed(3)})"
    >
      <rect x={-width / 2} y="-14" width={width} height="28" rx="14"/>
      <text y="6">{phrase}</text>
    </g>
  }
}

view LargeTags(tags: Tags) {
  for i, tag in large_tags(tags.quote, tags.large_top) key i {
    <g
      class="price-tag large"
      class.stranding={i == 0 and tags.quote.stranded > 0}
      transform="translate({tags.x} {tag.top})"
    >
      <rect x={-tag.width() / 2} width={tag.width()} height={tag.height()} rx="24"/>
      for row, line in tag.lines key row { <text y={38 + row * large_line_height}>{line}</text> }
    </g>
  }
}
