import ./matching { Links }
import ./records { Delivery, Line, Name, Receipt }
import ./samples {
  bill_to, document, order_record, packed, parcel, parcel_to, receipt, refund, terminal,
}

fn goal_of(requires: [Requirement], usable: [Document]) -> Goal {
  links = Links.of(samples.payment(), usable)
  Goal.of(samples.dispute(), Sale.of(samples.payment(), usable), links, usable, copy requires)
}

fn listed(requires: [Requirement], usable: [Document]) -> List<(Name, List<Purpose>)> {
  select(goal_of(requires, usable), usable, []).map(one => (one.document.id, one.purposes))
}

fn ids(requires: [Requirement], usable: [Document]) -> List<Name> {
  listed(requires, usable).map(((id, _)) => id)
}

test "documents that the defense has no use for are left out" {
  usable = [document("slip", terminal()), document("bill", receipt()), document("box", parcel())]
  expect listed([:issuer_liable], usable) == [("slip", [:requirement(:issuer_liable)])]
  expect listed([], usable) == []
}

test "one document that meets two requirements beats two that meet one each" {
  expect ids(
    [:signed_receipt, :final_sale],
    [
      document("signed", :receipt(Receipt { total: 10_000, signed: true })),
      document("final", :receipt(Receipt { total: 10_000, final_sale: true })),
      document("both", :receipt(Receipt { total: 10_000, signed: true, final_sale: true })),
    ],
  ) == ["both"]
}

test "every parcel that adds something is listed, with the receipt that prices it" {
  lines: List<Line> = [Line { item: "mug", quantity: 4, amount: 10_000 }]
  expect ids(
    [:delivered],
    [
      document("bill", :receipt(Receipt { total: 10_000, lines })),
      document("first", parcel(packed("mug", 3))),
      document("second", parcel(packed("mug", 1))),
      document("spare", parcel(packed("mug", 1))),
    ],
  ) == ["bill", "first", "second"]
}

test "a delivery that goes by its order number brings its link" {
  bill = document("bill", receipt(), order: "7")
  by_order = document("box", parcel(), none, "7")
  expect listed([:delivered], [by_order, bill])
    == [("bill", [:link]), ("box", [:requirement(:delivered)])]
  expect ids([:delivered], [by_order, bill, document("direct", parcel())]) == ["direct"]
}

test "refunds are listed as far as they change the amounts" {
  usable = [document("a", refund(6000)), document("b", refund(4000)), document("c", refund(1))]
  expect listed([], usable) == [("a", [:refund]), ("b", [:refund])]
}

test "a parcel isn't sent with only a receipt for another address" {
  usable = [
    document("first", bill_to("1 Elm St", signed: true)),
    document("moved", bill_to("2 Oak St")),
    document("box", parcel_to("2 Oak St")),
  ]

  expect listed([:signed_receipt, :delivered], usable) == [
    ("first", [:requirement(:signed_receipt)]),
    ("box", [:requirement(:delivered)]),
    ("moved", [:address]),
  ]

  expect ids([:receipt, :delivered], usable) == ["moved", "box"]
  expect ids([:delivered], usable) == ["box"]
}

test "a receipt that's there for its address brings its link" {
  expect ids(
    [:signed_receipt, :delivered],
    [
      document("first", bill_to("1 Elm St", signed: true)),
      document("box", parcel_to("2 Oak St")),
      document("moved", bill_to("2 Oak St"), none, "7"),
      document("slip", terminal(), order: "7"),
    ],
  ) == ["first", "box", "slip", "moved"]
}

test "a parcel and a receipt that only vouch for each other are both left out" {
  expect ids(
    [:signed_receipt, :delivered],
    [
      document("first", bill_to("1 Elm St", signed: true)),
      document("box", parcel_to("2 Oak St")),
      document("moved", bill_to("2 Oak St")),
      document(
        "gift",
        :delivery(Delivery { status: :delivered, contents: :items([]), address: "3 Ash St" }),
        order: "7",
      ),
      document("gift note", bill_to("3 Ash St"), none, "7"),
    ],
  ) == ["first", "box", "moved"]
}

test "the order record is left out of a list that's judged the same without it" {
  usable = [
    document("box", parcel(), none, "7"),
    order_record(),
    document("bill", receipt(), order: "7"),
  ]
  expect listed([:receipt, :delivered], usable)
    == [("bill", [:requirement(:receipt), :link]), ("box", [:requirement(:delivered)])]
}

test "the order record is listed, as the only link, if a document would be lost without it" {
  usable = [
    document("box", parcel(), none, "7"),
    document("slip", terminal(), order: "7"),
    order_record(),
  ]
  expect listed([:delivered], usable) == [("sale", [:link]), ("box", [:requirement(:delivered)])]
}

test "the order record is listed if the amounts would differ, with the rest in the case's order" {
  usable = [
    document("box", parcel(), none, "7"),
    document("slip", terminal(), order: "7"),
    order_record(7000),
  ]
  expect listed([:approved, :delivered], usable)
    == [("sale", [:link]), ("box", [:requirement(:delivered)]), ("slip", [:requirement(:approved)])]
}

test "the order record is listed if another defense would contest more without it" {
  slip = document("slip", terminal(amount: 7000))
  usable = [slip, document("box", parcel()), order_record(7000)]
  all_defenses = [Defense { name: "other", requires: [:delivered] }]
  expect ids([:approved, :delivered], usable) == ["slip", "box"]
  expect select(goal_of([:approved, :delivered], usable), usable, all_defenses)
      .map(one => one.document.id)
    == ["sale", "slip", "box"]
}

test "an uncertain parcel doesn't take the record's place as the link" {
  var twin = document("twin", terminal())
  twin.purchase.card = "1111"
  usable = [
    document("box", parcel(), order: "7"),
    document("bill", receipt(), none, "7"),
    order_record(),
  ]
  goal = Goal {
    ..goal_of([:receipt, :delivered], usable),
    links: Links.of(samples.payment(), [twin]),
  }

  expect select(goal, usable, []).map(one => one.document.id) == ["sale", "box", "bill"]
}
