// What a list has to do, and the tests that choosing it takes. A test that has the name of a
// definition in sufficiency.stet is proved against it.
import ./amounts { Split }
import ./defenses
import ./matching { Links }
import ./reasons { Requirement }
import ./records { Dispute, Document }
import ./sales { Sale }
import ./sufficiency

// The list has to give `split`, under a defense that `requires` these things.
pub data Goal {
  dispute: Dispute,
  sale: Sale,
  links: Links,
  requires: List<Requirement>,
  split: Split,
}

// The goal is the best that all the usable documents do under the defense.
pub fn Goal.of(
  take dispute: Dispute,
  take sale: Sale,
  take links: Links,
  usable: [Document],
  take requires: List<Requirement>,
) -> Goal {
  split = defenses.assess(dispute, sale, usable, requires)
  Goal { dispute, sale, links, requires, split }
}

pub fn Goal.gives_split(self, documents: [Document]) -> Bool {
  claim result == sufficiency.gives_split(self, documents)

  defenses.assess(@dispute, @sale, documents, @requires) == @split
}

pub fn Goal.has_link(self, documents: [Document]) -> Bool {
  claim result == sufficiency.has_link(self, documents)

  not documents.any(document => matching.needs_link(@dispute.payment, document))
    or documents.any(document => @is_link(document))
}

pub fn Goal.is_link(self, document: Document) -> Bool { @links.is_link(@dispute.payment, document) }

pub fn Goal.is_other_refund(self, document: Document) -> Bool {
  amounts.is_other_refund(@dispute.payment, @sale, document)
}

pub fn Goal.is_others_parcel(self, document: Document) -> Bool {
  claim result == sufficiency.is_others_parcel(self, document)

  @sale.has_other_payments
    and document.purchase.transaction is some(number)
    and number != @dispute.payment.transaction
    and defenses.shows(@dispute, document, :delivered)
    and @requires.any(needed => needed is :delivered | :signed_delivery)
}

pub fn Goal.goes_with_receipt(self, documents: [Document], parcel: Document) -> Bool {
  claim result == sufficiency.goes_with_receipt(self, documents, parcel)

  @is_others_parcel(parcel)
    and documents.any(
      one => one.details is :receipt(_) and one.purchase.transaction == parcel.purchase.transaction
    )
}

// Without its parcels, another payment's receipt may seem to await this payment's goods.
pub fn Goal.backs_less_alone(self, documents: [Document]) -> Bool {
  claim if result { sufficiency.backs_less_alone(self, documents) }

  if not @sale.has_other_payments { return false }
  alone = Sale.of(@dispute.payment, documents)
  defenses.assess(@dispute, alone, documents, @requires).contested < @split.contested
}
