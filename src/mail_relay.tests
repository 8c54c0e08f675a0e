test "a relay that stops answering has taken the mail just if it had all of it" {
  (silence, at) = (Verdict<Text>.outcome_unknown(error.other("no answer")), Moment.epoch())
  expect judge(silence, at) is :taken(time, false) and time == at
  expect judge(silence, none) is :not_taken(:other(_), false)
}

test "a refusal says whether there's a release to undo" {
  (trouble, released_at) = (error.other("refused"), each(none, some(Moment.epoch())))
  verdict: Verdict<Text> = each(:give_up(trouble, none), :busy(trouble), :retry(trouble))
  expect judge(verdict, released_at) is :not_taken(_, was_released)
    and was_released == (released_at is not none)
}
