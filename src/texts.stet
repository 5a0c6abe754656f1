// A chapter's whole text, from which its lines are found.
import calls { Seen }
import server/backend { Tx, User }
import ./access
import ./book { ChapterText }
import ./line_plans
import ./line_saving
import ./previews { Preview }
import ./state { State }

// A chapter that has no text has "", at revision 0.
pub data EditableText { title: Text, text: Text, revision: Int }

export query open(user: User, db: State, number: Int) -> EditableText {
  claim if succeeds { access.is_entitled(user, :edit_book) }

  access.permit(user, :edit_book)
  EditableText {
    title: db.chapter_title(number),
    text: db.texts.get(number)?.text else "",
    revision: db.revision_of(number),
  }
}

export query preview(user: User, db: State, number: Int, text: Text) -> Preview {
  claim if succeeds { access.is_entitled(user, :edit_book) }

  access.permit(user, :edit_book)
  _ = db.chapter_title(number)
  previews.of(db, line_plans.for_text(db, number, text), text)
}

export mutation save(
  user: User,
  edit db: State,
  edit tx: Tx,
  number: Int,
  text: Text,
  stamp: Seen<Text>,
) {
  access.permit(user, :edit_book)
  _ = db.chapter_title(number)
  plan = line_plans.for_text(db, number, text)
  stamp.check_unchanged(previews.of(db, plan, text).stamp, previews.has_changed)
  if db.texts.get(number)?.text != text {
    db.texts.put(number, ChapterText { text, revision: db.revision_of(number) + 1 })
  }

  line_saving.carry_out(edit db, edit tx, plan)
}
