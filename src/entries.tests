fn Entry.review_as(edit self, belongs_on_sale: Bool) {
  _ = @review(belongs_on_sale, Moment.epoch(), () => Uuid { high: 0, low: 1 })
}

fn unsent_withdrawal() -> Entry {
  var entry = Entry.new()
  entry.review_as(belongs_on_sale: false)
  entry.mark_saved()
  entry
}

test "a withdrawal is saved, sent, and polled until it's done" {
  var entry = Entry.new()
  entry.review_as(belongs_on_sale: true)
  expect entry.notice is none

  entry.review_as(belongs_on_sale: false)
  expect entry.next_call(:uncovered) is none
  entry.mark_saved()
  expect entry.next_call(:uncovered) == :send and entry.action() == :withdraw
  entry.record(:answered(:pending))
  expect entry.next_call(:uncovered) == :poll
  entry.record(:answered(:done))
  expect entry == Entry { is_on_sale: false }
}

test "a renewal drops a withdrawal that never got through" {
  var entry = unsent_withdrawal()
  entry.record(:not_sent)
  expect entry.next_call(:covered) is none
  entry.review_as(belongs_on_sale: true)
  expect entry == Entry.new()
}

test "a withdrawal that timed out is sent again, or after a renewal is canceled" {
  var entry = unsent_withdrawal()
  entry.record(:no_answer)
  entry.record(each(Outcome.not_sent, Outcome.no_answer, Outcome.answered(:unknown)))
  expect entry.next_call(:uncovered) == :send

  entry.review_as(belongs_on_sale: true)
  expect entry.next_call(:covered) == :cancel
  entry.record(:answered(:canceled))
  expect entry == Entry.new()
}

test "a reinstatement waits for a withdrawal that it's too late to cancel" {
  var entry = unsent_withdrawal()
  entry.record(:answered(:pending))
  entry.review_as(belongs_on_sale: true)
  expect entry.next_call(:covered) == :cancel and entry.action() == :withdraw

  entry.record(:answered(:done))
  entry.review_as(belongs_on_sale: true)
  entry.mark_saved()
  expect entry.next_call(:covered) == :send and entry.action() == :reinstate
}

test "while the licenses are unknown, a notice is only polled" {
  var entry = unsent_withdrawal()
  expect entry.next_call(:unknown) is none
  entry.record(:no_answer)
  expect entry.next_call(:unknown) == :poll
}

test "after a restart, a withdrawal that was saved as unsent has to be canceled" {
  var entry = unsent_withdrawal()
  entry.recover()
  entry.review_as(belongs_on_sale: true)
  expect entry.next_call(:covered) == :cancel
}

test "a notice that the distributor accepted, and then doesn't know, is sent again" {
  var entry = unsent_withdrawal()
  entry.record(:answered(:pending))
  entry.record(:answered(:unknown))
  expect entry.next_call(:uncovered) == :send
}
