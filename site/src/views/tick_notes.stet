// What an order says about the pieces that are ticked to go on last.
import ../rules/piece { Piece }
import ../rules/ticks { early_notice }

// It's plain words in a box, so that even in black and white it isn't taken for a warning.
pub view Tag(words: Str) { " " <small class="last-tag">{words}</small> }

pub view EarlyNotice(steps: [Piece]) {
  if early_notice(steps) is some(notice) { <p class="early">{notice}</p> }
}
