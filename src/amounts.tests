import ./samples { document, refund }

fn only_payment() -> Sale { Sale.of(samples.payment(), []) }

// The payment is always 100.00.
fn parts(disputed: Amount, deducted: Amount, refunds: Amount, backed: Amount) -> (Int, Int, Int) {
  dispute = Dispute { ..samples.dispute(disputed), deducted_refunds: deducted }
  result = split(dispute, only_payment(), [document("a", refund(refunds))], backed)
  (result.refunded, result.contested, result.conceded)
}

test parts {
  10_000, 0, 0, 10_000   => (0, 10_000, 0)
  10_000, 0, 0, 0        => (0, 0, 10_000)
  10_000, 0, 0, 6000     => (0, 6000, 4000)
  // A refund makes up for what the defense leaves out.
  10_000, 0, 3000, 6000  => (3000, 6000, 1000)
  10_000, 0, 5000, 6000  => (5000, 5000, 0)
  10_000, 0, 12_000, 0   => (10_000, 0, 0)
  // A partial dispute is taken to be about what the defense leaves out.
  4000, 0, 0, 6000       => (0, 0, 4000)
  5000, 0, 0, 6000       => (0, 1000, 4000)
  3000, 0, 3000, 0       => (3000, 0, 0)
  // A refund that the issuer has deducted isn't counted again.
  7000, 3000, 3000, 0    => (0, 0, 7000)
  7000, 3000, 4000, 0    => (1000, 0, 6000)
  7000, 3000, 3000, 7000 => (0, 7000, 0)
}

test "a refund for some goods doesn't make up for others" {
  returned = document("a", refund(3000, [Credit { item: "mug", amount: 2500 }]))
  expect split(samples.dispute(), only_payment(), [returned], 6000)
    == Split { refunded: 3000, contested: 3500, conceded: 3500 }
}

fn advice(refunded: Amount, contested: Amount, conceded: Amount) -> Recommendation {
  Split { refunded, contested, conceded }.recommendation()
}

test advice {
  0, 5, 0 => :contest
  5, 0, 0 => :contest
  0, 4, 1 => :contest_in_part
  1, 0, 4 => :contest_in_part
  0, 0, 5 => :accept
}
