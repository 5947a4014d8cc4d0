// A claim is something that a chapter says about two places, or a journey that it tells of.
import ./journeys { Journey }
import ./places { PlaceId }
import ./relations { Relation }
import ./series { BookNumber, Chapter }
import ./travel { Speeds }

// It reads as "`subject` is an hour's ride north of `other`".
pub data Statement { subject: PlaceId, relation: Relation, other: PlaceId } where subject != other

pub type Saying = statement(Statement) | journey(Journey)

// The note is hers, perhaps a quotation.
pub data Claim { book: BookNumber, chapter: Chapter, says: Saying, note: Text = "" }

// A claim as it's saved. A statement's fields stand where they did before there were journeys.
pub data SavedClaim {
  book: BookNumber,
  chapter: Chapter,
  subject: PlaceId? = none,
  relation: Relation? = none,
  other: PlaceId? = none,
  journey: Journey? = none,
  note: Text = "",
} where subject is none or subject != other, "a claim needs two different places"

pub Claim is StandIn {
  rejection = "needs either a subject, a relation and another place, or a journey"

  fn stand_in(self) -> SavedClaim {
    bare = SavedClaim { book: @book, chapter: @chapter, note: @note }
    match @says {
      :statement(Statement { subject, relation, other }) => SavedClaim {
        ..bare,
        subject,
        relation,
        other,
      }
      :journey(journey) => SavedClaim { ..bare, journey }
    }
  }

  fn from_stand_in(take saved: SavedClaim) -> Claim? {
    says: Saying = match (saved.subject, saved.relation, saved.other, saved.journey) {
      (some(subject), some(relation), some(other), none) =>
        :statement(Statement { subject, relation, other })
      (none, none, none, some(journey)) => :journey(journey)
      else => return none
    }

    Claim { book: saved.book, chapter: saved.chapter, says, note: saved.note }
  }
}

// Returns the places that it names, which begin with its subject or its start.
pub fn Claim.places(self) -> List<PlaceId> {
  claim every id: PlaceId { result.has(id) == @names(id) }

  match @says {
    :statement(statement) => [statement.subject, statement.other]
    :journey(journey) => journey.places()
  }
}

pub fn Claim.names(self, id: PlaceId) -> Bool {
  claim result == match @says {
    :statement(statement) => id == statement.subject or id == statement.other
    :journey(journey) => id == journey.from
      or any step in journey.steps { step is :go(_, to) | :go_across_country(_, to) and to == id }
  }

  match @says {
    :statement(statement) => statement.subject == id or statement.other == id
    :journey(journey) => journey.places().has(id)
  }
}

pub fn Claim.statement(self) -> Statement? {
  if @says is :statement(statement) { statement } else { none }
}

pub fn Claim.is_too_short(self, speeds: Speeds) -> Bool {
  claim if @says is :statement(statement) { result == statement.relation.is_too_short(speeds) }
  claim if @says is :journey(journey) { result == journey.is_too_short(speeds) }

  match @says {
    :statement(statement) => statement.relation.is_too_short(speeds)
    :journey(journey) => journey.is_too_short(speeds)
  }
}

pub fn Claim.source(self) -> Text {
  match @chapter {
    :number(number) => "Book {@book}, ch. {number}"
    else => "Book {@book}, {@chapter.text()}"
  }
}
