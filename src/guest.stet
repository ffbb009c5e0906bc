// A guest's stay: it gives them a place in the hall and an outbox, and takes both away again.
part of state

// However a connection ends, even in a panic, its Guest is dropped, and that runs the cleanup.
pub unique type Guest { pub readonly name: Name } cleanup leave(name)

pub fn join(name: Name) -> Guest {
  shared_state.change(Shared, (state, tx) => {
    if not state.outboxes.has(name) { state.outboxes.put(name, Outbox()) }
    state.apply(edit tx, none, (hall, _) => hall.join(name))
  })

  Guest { name }
}

// This mustn't be stopped. So it adds no rows, which a change may not do when memory is short.
fn leave(name: Name) {
  shared_state.change(Shared, (state, tx) => {
    state.apply(edit tx, none, (hall, _) => hall.leave(name))
    state.outboxes.remove(name)
  })
}
