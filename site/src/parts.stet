// Small pieces that several screens draw.
import ../../share/mentions { Prose }
import ../../share/pronunciation { Pronunciation }

// A line from the book, with the place's name marked in it. In a chapter that has a text it's
// prose, where "hope" isn't a mention of Hope.
pub view Quotation(text: Str, name: Str, is_prose: Bool) {
  live spans = if is_prose { Prose(text).find(name) } else { mentions.find(text, name) }

  <p class="quotation">
    for i, span in @spans key i {
      from = if i == 0 { 0 } else { @spans[i - 1].end }
      {text[from..span.start]}
      <b>{text[span.start..span.end]}</b>
    }
    {text[(@spans.last()?.end else 0)..]}
  </p>
}

// A pronunciation, with its stressed syllable in capitals and picked out as if by a highlighter.
pub view Spoken(pronunciation: Pronunciation, ...span) {
  <span class="spoken" ...>
    for position in 0..pronunciation.syllables.size {
      if position > 0 { "-" }
      syllable = pronunciation.syllable_text(position)
      if position == pronunciation.stress { <mark>{syllable}</mark> } else { {syllable} }
    }
  </span>
}
