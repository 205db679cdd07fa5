import ./commands
import ./player { evening_after }

test "the check accepts a whole plan, but not part of one, or one with a refused action" {
  plan = find_plan(evening_after([])) else panic("no plan")
  expect ends_happily(evening_after([]), plan)
  expect not ends_happily(evening_after([]), plan[..plan.size - 1])
  expect not ends_happily(evening_after([]), [Action.go(:kitchen)] + plan)
}

test "there's a way back from being engaged to the lodger on turn six" {
  evening = evening_after([Action.wait; 6])
  expect evening.minds.intended(:you) == :lodger
  expect find_plan(evening) is not none
}

test "there's no way once the milk simmers unseen" {
  expect find_plan(evening_after([Action.stir; 17])) is none
}

test "any hint fits on one line" {
  for action in actions_with_rumours {
    if action is :murmur(news, listener) and (news.who == listener or news.who == news.partner) {
      continue
    }

    expect "The stuffed pike seems to suggest: {commands.wording(action)}".size <= 79
  }
}
