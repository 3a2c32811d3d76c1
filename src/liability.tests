fn party(method: Method, card_has_chip: Bool, terminal_reads_chips: Bool) -> Party {
  for_reading(Reading { method, card_has_chip, terminal_reads_chips, verification: :pin }).party
}

test party {
  :chip, true, true         => :issuer
  :contactless, true, false => :issuer
  :swipe, true, true        => :merchant
  :swipe, true, false       => :merchant
  :swipe, false, true       => :issuer
  :swipe, false, false      => :issuer
  :fallback, true, true     => :issuer
  :fallback, true, false    => :merchant
  :fallback, false, true    => :issuer
  :keyed, true, true        => :merchant
  :keyed, false, false      => :merchant
}
