// Why a command was refused, and what its player is told. A refused command changes nothing.

pub table Refusal | message: Str {
  unknown         | "That isn't a command. Try: help"
  join_usage      | "Try: join NAME, with up to 16 letters and digits. To come back: join NAME KEY"
  name_taken      | "That name is taken. If it's yours: join NAME KEY"
  wrong_key       | "That name and key don't match. Goodbye."
  no_more_names   | "The fountain has no room for more players."
  not_joined      | "You need a name for that. Try: join NAME"
  gate_usage      | "Give a height from 1 to 8 and two different tubes from A to F, as in: 3 A D"
  tube_taken      | "One of those tubes already has a gate at that height."
  no_such_gate    | "There's no such gate. Try: look"
  not_yours       | "Only its builder can remove that gate, unless it goes idle."
  not_worn        | "A gate can only be renewed once it has 10 swaps left or fewer."
  row_usage       | "Give six numbers from 0 to 99, as in: challenge 6 5 4 3 2 1"
  replay_usage    | "Give a failure's number, as in: replay 213456"
  no_such_failure | "There's no such failure, or it has been fixed. Try: failures"
  plan_usage      | "Try: plan, plan build, plan remove, plan try, plan drop, plan clear, or commit"
  empty_plan      | "Your plan is empty. Try: plan build 3 A D"
  plan_full       | "A plan has room for 24 steps."
  no_such_step    | "There's no such step. Try: plan"
  too_fast        | "Not so fast. Wait a little, and try again."
}
