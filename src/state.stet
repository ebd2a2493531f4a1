// What's saved on disk, and how a request changes it.
import server/saved_state
import server/store
import ./clients { ClientId }
import ./mailbox { Mailbox }
import ./protocol { Request }

pub type State { mailboxes: store.Table<ClientId, Mailbox> = store.Table() }

pub State is store.Tables

pub State is saved_state.Stored {
  fn rules(before: State, after: State, edit tx: saved_state.Tx) {
    // If a sequence were used twice, an old acknowledgement could pass for a new one.
    only_advances = after.mailboxes.all_changes(
      before.mailboxes,
      (_, earlier, later) => later is some(now) and now.sequence >= (earlier?.sequence else 0),
    )
    tx.guard_rule("no mailbox is removed, and no sequence goes back", only_advances)
  }
}

pub const database = saved_state.Database<State>.new()

pub fn State.mailbox(self, subscriber: ClientId) -> Mailbox {
  @mailboxes.get(subscriber) else Mailbox()
}

pub fn State.apply(edit self, request: Request) {
  var mailbox = @mailbox(request.subscriber)
  match request.action {
    :post(bits) => mailbox.post(bits)
  }

  @mailboxes.put(request.subscriber, mailbox)
}
