// Shows the producer how many lines are already recorded another way, and where.
import ../../src/costs { Cost }

pub view CostCard(cost: Cost, is_in_force: Bool) {
  live total = cost.retakes + cost.good + cost.to_record

  <section class="card stack cost">
    <h2>{headline(cost, is_in_force)}</h2>

    // There's a block for each line that mentions the name.
    if @total > 0 {
      <div class="blocks" aria-hidden="true">
        for i in 0..@total {
          <span
            class.retake={i < cost.retakes}
            class.good={cost.retakes <= i < cost.retakes + cost.good}
          ></span>
        }
      </div>
      <ul class="legend">
        <li class="retake">"{cost.retakes} to retake"</li>
        <li class="good">"{cost.good} already right"</li>
        <li>"{cost.to_record} not recorded yet"</li>
      </ul>
    }
    if cost.retakes > 0 { <Breakdown cost={cost}/> }
  </section>
}

fn headline(cost: Cost, is_in_force: Bool) -> Text {
  if cost.retakes == 0 {
    return if is_in_force { "No retakes are needed" } else { "No lines are recorded another way" }
  }

  lines = cost.retakes.with_noun("line", "lines")
  if is_in_force {
    "The narrator has {lines} to retake"
  } else {
    "{lines} already recorded another way"
  }
}

view Breakdown(cost: Cost) {
  <div class="columns">
    <div>
      <h3>"Chapters to retake"</h3>
      <ul class="counts cost-chapters">
        for chapter in cost.chapters {
          <li>
            <a href="/chapters/{chapter.number}">"{chapter.number}. {chapter.title}"</a>
            " " <span>{chapter.lines.with_noun("line", "lines")}</span>
          </li>
        }
      </ul>
    </div>
    <div>
      <h3>"On tape as"</h3>
      <ul class="counts cost-ways">
        for i, way in cost.other_ways key i {
          <li>
            <span>{way.said?.text() else "The narrator's own guess"}</span>
            " " <span>{way.lines.with_noun("line", "lines")}</span>
          </li>
        }
      </ul>
    </div>
  </div>
}
