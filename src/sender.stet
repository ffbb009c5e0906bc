// Moves one guest's mail from their outbox to their socket.
import net
import ./command { Name }
import ./state

pub type Sender {
  socket: net.ConnId,
  pub readonly name: Name,
  unsent: List<u8> = [],  // what it has begun to send, and the guest has yet to make room for
}

pub fn Sender.new(socket: net.ConnId, name: Name) -> Sender { Sender { socket, name } }

pub fn Sender.is_waiting_on_guest(self) -> Bool { not @unsent.is_empty() }

// Sends mail as it arrives. It returns once the guest's last mail is sent, they've read nothing for
// `timeout` or it's canceled. Another call carries on from there.
pub fn Sender.run(edit self, timeout: Duration) {
  name = @name
  var is_last = false
  loop {
    (outcome, sent) = net.write_counted(@socket, @unsent, timeout)

    // If the client has gone, its mail is dropped, but the commands that it sent still count.
    @unsent.remove_range(0, if outcome is :closed { @unsent.size } else { sent })
    if is_last or @is_waiting_on_guest() { return }
    if not state.mail_signal(name).wait_until(forever, () => state.has_mail(name)) { return }

    outbox = state.take_outbox(name)
    @unsent.extend(outbox.text())
    is_last = outbox.is_last
  }
}

// Answers a line during which the sender was stopped. A guest who had kept up gets this next, ahead
// of the mail that was held meanwhile. For one who hadn't, it waits its turn, since the outbox may
// still have answers to earlier lines, and it counts toward how far behind they are.
pub fn Sender.answer_after_pause(edit self, text: Str) {
  if @is_waiting_on_guest() { state.answer(@name, text) } else { @unsent.extend("{text}\n") }
}

// Returns all that the guest has yet to be sent.
pub fn Sender.finish(take self) -> List<u8> {
  @unsent.extend(state.take_outbox(@name).text())
  take @unsent
}
