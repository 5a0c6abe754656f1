// The book's place names.
import fields
import server/backend { User }
import ./access
import ./book { PlaceKind }
import ./state { State }

pub data Entry { key id: Text, name: Text, kind: PlaceKind }

pub Entry is fields.Fields

export query list(user: User, db: State) -> List<Entry> {
  access.permit(user, :read_book)
  db.places.all().to_list().map(((id, place)) => Entry { id, name: place.name, kind: place.kind })
}
