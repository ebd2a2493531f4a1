// The rules that the store checks as each change is saved, and that every change is proved to keep.
part of state

pub State is saved_state.Stored {
  fn rules(before: State, after: State, edit tx: saved_state.Tx) {
    // If a sequence were used twice, an old acknowledgement could pass for a new one.
    only_advances = after.mailboxes.all_changes(
      before.mailboxes,
      (_, earlier, later) => later is some(now) and now.sequence >= (earlier?.sequence else 0),
    )
    kept_only_advances =
      tx.keeps_rule("no mailbox is removed, and no sequence goes back", only_advances)
    proved require kept_only_advances

    masked_bits_wait = after.mailboxes.all_changes(before.mailboxes, (_, earlier, later) => {
      was = earlier else return true
      later is some(now) and was.pending & was.masked & ~now.pending == 0
    })

    kept_masked_bits_wait = tx.keeps_rule("no masked bit is cleared", masked_bits_wait)
    proved require kept_masked_bits_wait

    // If a counter were forgotten, a copy of an old request would pass for a new one.
    counters_rise = after.latest_requests.all_changes(
      before.latest_requests,
      (_, earlier, later) => later is some(now) and now.counter >= (earlier?.counter else 0),
    )
    kept_counters_rise = tx.keeps_rule("no counter is removed or goes back", counters_rise)
    proved require kept_counters_rise

    // If this were forgotten while its alarm still waited, the alarm would be escalated again.
    stay_escalated = after.waits.all_changes(before.waits, (id, earlier, later) => {
      forgotten = (earlier?.escalated else 0) & ~(later?.escalated else 0)
      forgotten == 0 or forgotten & before.shown(id) & after.shown(id) == 0
    })

    kept_stay_escalated = tx.keeps_rule("a wait stays escalated until it ends", stay_escalated)
    proved require kept_stay_escalated
  }
}
