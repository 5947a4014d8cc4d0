// A claim is something that a chapter says about two places.
import ./places { PlaceId }
import ./relations { Relation }
import ./series { BookNumber, Chapter }

// It reads as "`subject` is an hour's ride north of `other`". The note is hers, perhaps a
// quotation.
pub data Claim {
  book: BookNumber,
  chapter: Chapter,
  subject: PlaceId,
  relation: Relation,
  other: PlaceId,
  note: Text = "",
} where subject != other, "a claim needs two different places"

pub fn Claim.names(self, id: PlaceId) -> Bool { @subject == id or @other == id }

pub fn Claim.source(self) -> Text {
  match @chapter {
    :number(number) => "Book {@book}, ch. {number}"
    else => "Book {@book}, {@chapter.text()}"
  }
}
