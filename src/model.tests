// What the verdict on a plan should be, worked out from README.md and NOTES.md. It calls none of
// the library.
import ./amounts { Split }
import ./liability { Party }
import ./plans { Ledger, Paper, Plan, Sheet, Stray, Tie }
import ./reasons { Requirement }
import ./records { Name }

// The sheets that aren't set aside.
pub fn counted(plan: Plan) -> List<Sheet> {
  // A parcel is held to the receipts that anything but a declined record ties to the payment.
  var approved = plan.sheets.filter(sheet => sheet.paper != :declined)
  for at, stray in plan.strays {
    if stray == :earlier_parcel and ledger(plan) is not none {
      approved.push(Sheet { id: "stray {at}", paper: stray.paper, tie: :both, address: :blank })
    }
  }

  tied = ours(plan, approved)

  slips = tied.filter(sheet => sheet.paper.kind == :terminal)
  conflict = slips.any(slip => reading_of(slip.paper) != reading_of(slips[0].paper))
  sound = approved.filter(
    sheet => sheet.paper is not :lost | :pending_refund
      and not (sheet.paper.kind == :parcel and sheet.day() > 20)
      and not (conflict and sheet.paper.kind == :terminal)
      and not is_misdelivered(sheet, tied)
  )

  // It's also held to just those that are left.
  left = ours(plan, sound).filter(
    sheet => sheet.tie.order_id is none or sheet.paper.kind == :refund or not has_two_orders(plan)
  )

  left.filter(sheet => not is_misdelivered(sheet, left))
}

// The order record, unless it's set aside.
pub fn ledger(plan: Plan) -> Ledger? {
  if is_trusted(plan, :both) { plan.ledger } else { none }
}

// Those of the sheets that name the transaction, or an order that they tie to it.
fn ours(plan: Plan, sheets: [Sheet]) -> List<Sheet> {
  is_linked = plan.gives_order or ledger(plan) is not none or has_sheet_link(plan, sheets, :both)
  order_counts = is_linked and is_trusted(plan, :both)
  sheets.filter(sheet => match sheet.tie {
    :other_purchase | :other_card => false
    :order | :invoiced if sheet.paper.kind == :refund and ledger(plan)?.other is not none => false
    :invoiced | :other_payment => ledger(plan) is not none and sheet.paper.kind != :terminal
    :listed_number if plan.ledger?.other is not none => ledger(plan) is not none
    :own_number | :listed_number =>
      is_linked and not has_two_orders(plan) and not is_paid_twice(plan, sheet.day())
    :order => order_counts and sheet.paper.kind != :terminal
    :transaction | :own_card => not is_uncertain(plan, sheet)
    :both | :second_order if is_uncertain(plan, sheet) => is_trusted(plan, sheet.tie)
    :both | :second_order if sheet.paper.kind == :refund => not is_typo(plan, sheet)
    :both => true
    :second_order => not plan.gives_order
  })
}

// Whether order 7 had another payment by that day, which may have been on the payment's card.
fn is_paid_twice(plan: Plan, day: Int) -> Bool {
  plan.ledger?.other is not none
    or plan.strays.any(stray => stray is :retried | :second_payment and stray.day <= day)
    or plan.sheets.any(sheet => sheet.tie == :invoiced and sheet.paper.is_approval())
}

// Whether the tie's order is the payment's, and is neither in doubt nor shared.
fn is_trusted(plan: Plan, tie: Tie) -> Bool {
  is_ours = if plan.gives_order { tie == :both } else { has_link(plan, plan.sheets, tie) }
  is_shared = if tie == :both {
    plan.strays.any(stray => stray.casts_doubt and not excuses(plan.ledger, stray))
      or plan.sheets.any(sheet => sheet.is_early() and not explains(plan.ledger, sheet))
  } else {
    plan.sheets.any(sheet => sheet.tie == :other_purchase and sheet.paper != :declined)
  }

  is_ours and not is_shared and not has_two_orders(plan)
}

fn excuses(record: Ledger?, stray: Stray) -> Bool {
  last_day = record?.other_day else return false
  stray is :later_receipt | :earlier_parcel or (stray == :later_try and stray.day <= last_day)
}

// Whether a sheet from the 5th casts no doubt on order 7.
fn explains(record: Ledger?, sheet: Sheet) -> Bool {
  if sheet.paper == :declined { return true }
  if record is none or (sheet.tie == :other_payment and record?.other is none) { return false }
  match sheet.paper.kind {
    :receipt | :parcel => true
    :terminal => sheet.tie == :other_payment and record?.other_day == 5
    :refund => record?.other is not none
  }
}

// Whether a sheet that names T1 could be for another payment with that number.
pub fn is_uncertain(plan: Plan, sheet: Sheet) -> Bool {
  // Each of those payments has a day, and maybe a card.
  var others = plan.twins
    .filter(twin => twin.shares_number or (twin == :next_order and has_order(plan)))
    .map(twin => (twin.day, twin.card))
  for slip in plan.sheets.filter(one => one.paper.is_approval()) {
    if slip.tie == :other_card or (slip.tie == :second_order and plan.gives_order) {
      others.push((slip.paper.day, slip.tie.card))
    }
  }

  sheet.paper.kind is :parcel | :refund
    and others.any(
      ((day, card)) => day <= sheet.day() and not (sheet.tie == :own_card and card == "1111")
    )
}

// Whether anything but a parcel or a refund gives the payment an order.
pub fn has_order(plan: Plan) -> Bool {
  plan.gives_order
    or plan.ledger is not none
    or plan.sheets.any(
      one => one.tie is :both | :second_order and one.paper.kind is :terminal | :receipt
    )
}

fn has_link(plan: Plan, sheets: [Sheet], tie: Tie) -> Bool {
  (tie == :both and plan.ledger is not none) or has_sheet_link(plan, sheets, tie)
}

fn has_sheet_link(plan: Plan, sheets: [Sheet], tie: Tie) -> Bool {
  sheets.any(
    sheet => sheet.tie == tie and sheet.paper.kind != :refund and not is_uncertain(plan, sheet)
  )
}

fn has_two_orders(plan: Plan) -> Bool {
  not plan.gives_order
    and has_link(plan, plan.sheets, :both)
    and has_link(plan, plan.sheets, :second_order)
}

// Whether another transaction paid for the refund's order, and this one is said to be for another.
fn is_typo(plan: Plan, refund: Sheet) -> Bool {
  if refund.tie == :both {
    (plan.strays.has(:second_payment)
        or plan.sheets.any(sheet => sheet.tie == :other_payment and sheet.paper.is_approval()))
      and not plan.gives_order
      and has_link(plan, plan.sheets, :second_order)
  } else {
    plan.sheets.any(sheet => sheet.tie == :other_purchase and sheet.paper.is_approval())
      and (plan.gives_order or has_link(plan, plan.sheets, :both))
  }
}

fn is_misdelivered(sheet: Sheet, among: [Sheet]) -> Bool {
  doors = among.filter(one => one.paper.kind == :receipt).filter_map(one => one.address.door)
  sheet.paper.kind == :parcel
    and not doors.is_empty()
    and not doors.any(door => sheet.address.door == door)
}

fn reading_of(paper: Paper) -> Paper {
  if paper == :chip_for_70 { :chip } else { paper }
}

pub fn liable(sheets: [Sheet]) -> Party? {
  slip = try sheets.first_where(sheet => sheet.paper.kind == :terminal)
  if slip.paper is :swiped | :keyed { :merchant } else { :issuer }
}

// The amount on a terminal record or a receipt that meets the requirement.
table face_value(requirement: Requirement, paper: Paper) -> Int {
  :approved                     | :swiped or :keyed                   => 10_000
  :approved or :issuer_liable   | :chip or :chip_and_pin or :fallback => 10_000
  :approved or :issuer_liable   | :chip_for_70                        => 7000
  :cardholder_verified          | :chip_and_pin                       => 10_000
  :receipt or :itemized_receipt | :bill                               => 10_000
  :receipt or :itemized_receipt | :bill_for_90                        => 9000
  :receipt or :signed_receipt   | :signed_for_80                      => 8000
  :receipt or :final_sale       | :final_for_50                       => 5000
  :receipt or :handed_over      | :handed_for_120                     => 12_000
  _                             | _                                   => 0
}

fn is_anothers(plan: Plan, sheet: Sheet) -> Bool {
  sheet.tie.transaction_id == "T5" and ledger(plan)?.other is not none
}

fn copies(sheets: [Sheet], paper: Paper) -> Int { sheets.count(sheet => sheet.paper == paper) }

fn backed(plan: Plan, sheets: [Sheet], requirement: Requirement) -> Int {
  match requirement {
    :amount_due => if ledger(plan) is some(record) and record.other is not none {
      left_of(plan, sheets, record.total)
    } else {
      0
    }
    :delivered => delivered(plan, sheets)
    :signed_delivery =>
      delivered(plan, sheets.filter(sheet => sheet.paper is not :everything | :three_mugs))
    :separate_order if plan.already_paid is none => 0
    :separate_order => {
      with_order = sheets.filter(sheet => sheet.tie.order_id is not none)
      separate = with_order.filter(sheet => sheet.tie.order_id != plan.already_paid)
      separate.map(sheet => worth(plan, sheets, sheet, :receipt)).max() else 0
    }
    else => sheets.map(sheet => worth(plan, sheets, sheet, requirement)).max() else 0
  }
}

// What a terminal record or a receipt backs.
fn worth(plan: Plan, sheets: [Sheet], sheet: Sheet, requirement: Requirement) -> Int {
  total = face_value(requirement, sheet.paper)
  if is_own(sheet, total) { total } else { left_of(plan, sheets, total) }
}

fn is_own(sheet: Sheet, total: Int) -> Bool { sheet.tie.transaction_id == "T1" and total <= 10_000 }

// What a total for the whole order leaves for this payment.
fn left_of(plan: Plan, sheets: [Sheet], total: Int) -> Int {
  other = ledger(plan)?.other else 0
  returned = 2500 * copies(sheets.filter(sheet => is_anothers(plan, sheet)), :refund_25)
  (min(total, 10_000 + other) - max(other - returned, 0)).clamp(0, 10_000)
}

fn delivered(plan: Plan, sheets: [Sheet]) -> Int {
  has_everything = sheets.any(sheet => sheet.paper is :everything | :late)
  if goods_in(sheets) == (0, 0) and not has_everything { return 0 }

  whole_order = left_of(plan, sheets, ledger(plan)?.total else 10_000)
  var best = if has_everything { whole_order } else { 0 }
  for bill in sheets {
    total = face_value(:itemized_receipt, bill.paper)
    value = if ledger(plan)?.other is not none and is_own(bill, total) {
      (teapots, mugs) = goods_in(naming(sheets, "T1"))
      (loose_teapots, loose_mugs) = goods_in(naming(sheets, none))
      (their_teapots, their_mugs) = awaited(plan)
      arrived =
        (teapots + max(loose_teapots - their_teapots, 0), mugs + max(loose_mugs - their_mugs, 0))
      min(total - missing(total, arrived, naming(sheets, "T1")), whole_order)
    } else {
      worth(plan, sheets, bill, :itemized_receipt) - missing(total, goods_in(sheets), sheets)
    }

    best = max(best, value)
  }

  best
}

fn naming(sheets: [Sheet], transaction: Name?) -> List<Sheet> {
  sheets.filter(sheet => sheet.tie.transaction_id == transaction)
}

// The teapots and the mugs in the parcels.
fn goods_in(sheets: [Sheet]) -> (Int, Int) {
  (copies(sheets, :teapot), 3 * copies(sheets, :three_mugs))
}

// Those that are on T5's receipts and not in its parcels, whatever is listed.
pub fn awaited(plan: Plan) -> (Int, Int) {
  theirs = naming(counted(plan), "T5")
  has_bill = theirs.any(sheet => sheet.paper is :bill | :bill_for_90)
  if not has_bill or theirs.any(sheet => sheet.paper is :everything | :late) { return (0, 0) }
  (teapots, mugs) = goods_in(theirs)
  (max(1 - teapots, 0), max(4 - mugs, 0))
}

// What's owed on a bill with this total. The teapot costs as much as six mugs.
fn missing(total: Int, arrived: (Int, Int), refunds: [Sheet]) -> Int {
  (teapots, mugs) = arrived
  mug_price = total / 10
  6 * mug_price * max(1 - teapots, 0)
    + max(mug_price * (4 - mugs) - 1000 * copies(refunds, :refund_one_mug), 0)
}

pub fn unmet(plan: Plan, sheets: [Sheet], requires: [Requirement]) -> List<Requirement> {
  requires.filter(needed => backed(plan, sheets, needed) == 0)
}

pub fn split(plan: Plan, sheets: [Sheet], requires: [Requirement]) -> Split {
  own = sheets.filter(sheet => not is_anothers(plan, sheet))
  general = 2500 * copies(own, :refund_25)
  paid_back = general + 1000 * copies(own, :refund_one_mug)
  refunded = min(max(paid_back - plan.deducted, 0), plan.disputed)
  weakest = requires.map(needed => backed(plan, sheets, needed)).min() else panic("there's one")
  conceded = min(max(10_000 - weakest - general, 0), plan.disputed - refunded)
  Split { refunded, contested: plan.disputed - refunded - conceded, conceded }
}
