// The kinds of thing that appear on the page as the night goes on.
import icons { Icon }

import ../questions { Exchange }
import ../script/asking
import ../tale { Tale }
import ../temper { Hearts, max_hearts }

// Something that Nell says aloud.
pub view Nell(children: view(), ...p) {
  <p class="nell" ...><span class="sr-only">"Nell: "</span>children()</p>
}

// Your question, and her answer.
pub view Asked(tale: Tale, exchange: Exchange) {
  <p class="you"><span class="sr-only">"You: "</span>{asking.question(tale, exchange)}</p>
  <Nell>{asking.answer(tale, exchange)}</Nell>
}

// Something that you see her do.
pub view Aside(text: Str) {
  if not text.is_empty() { <p class="aside">{text}</p> }
}

pub view HeartRow(hearts: Hearts) {
  <span class="hearts" role="img" aria-label="Attachment {hearts} of {max_hearts}">
    for i in 0..max_hearts { <Icon name={icons.heart} class.full={i < hearts}/> }
  </span>
}
