// A line of the book, with how its name is to be said.
import ../../src/chapters { ScriptLine }
import ./parts { Quotation, Spoken }

pub view LineRow(line: ScriptLine, has_text: Bool, children: view()) {
  <li>
    <span class="page muted">"p. {line.page}"</span>
    <div class="grow">
      if line.is_dropped { <p class="badge dropped">"No longer in the text"</p> }
      <Quotation text={line.text} name={line.name} is_prose={has_text}/>
      if line.say is some(say) {
        <Spoken pronunciation={say}/>
      } else {
        <small class="muted">"No approved pronunciation yet"</small>
      }
    </div>
    <div class="row line-actions">children()</div>
  </li>
}
