import ../rules/events { Ball }
import ../rules/wording { capitalized }

// A sentence in which each ball's name is marked with its color.
pub view Sentence(text: Str) {
  <span class="sentence">
    for i, word in capitalized(text).split(' ').list() key i {
      if i > 0 { " " }
      if Ball.from_name(word.lower_ascii()) is some(ball) {
        <b class={ball.name}>{word}</b>
      } else {
        {word}
      }
    }
  </span>
}
