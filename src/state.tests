test "a guest who falls far behind is cut off, and the others still get their mail"
    with Shared = new(Timing { gathering: 30s, choosing: 60s, pause: 15s }) {
  ann = join("ann")
  bob = join("bob")
  for _ in 0..3000 {
    _ = join("visitor")
    expect take_outbox(ann.name).text.ends_with("visitor arrives.\nvisitor leaves.\n")
  }

  outbox = take_outbox(bob.name)
  expect outbox.is_last and outbox.text.ends_with("\nYou fell too far behind.\n")
  expect outbox.text.size < max_outbox_size + 100
  expect not has_mail("visitor")
}
