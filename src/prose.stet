// Fits sentences to the screen. The widgets would cut text at any character, so that 17,720.00
// could read as 17,72…, but these lines end between words.
import extra/tui { Run }

pub type Sentence = List<Run>

// It stands for the words that there was no room for.
const more = " …"

// Any amount fits in this. One that was broken over two lines would lose its mark on the second.
const shortest_line = 30

// A tab or a line break in a name would push the rest of it off its line.
pub fn on_one_line(name: Str) -> Text {
  var text = ""
  for char in name.chars {
    is_break = char is '\t'..='\r' | '\u{85}' | '\u{2028}' | '\u{2029}'
    text.push_char(if is_break { ' ' } else { char })
  }

  text
}

pub fn wrap(sentence: Sentence, width: Int) -> List<List<Run>> {
  var lines = tui.wrap(sentence, max(width, shortest_line))
  for edit line in lines { tui.trim_row_end(edit line) }
  lines
}

// Each sentence gets a line, and the earlier ones share what's left of the height.
pub fn fit(sentences: [Sentence], width: Size, height: Size) -> List<List<Run>> {
  var lines = List<List<Run>>()
  for at, sentence in sentences {
    sentences_to_come = sentences.size - at - 1
    room = max(height - lines.size - sentences_to_come, 1)
    var its_lines = wrap(sentence, width - tui.display_width(more))
    if its_lines.size > room {
      its_lines.truncate(room)
      its_lines[room - 1].push(Run { text: more })
    }

    lines.append(its_lines)
  }

  lines
}
