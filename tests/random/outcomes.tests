// The kinds of thing that can happen in a random session. The tests count them, since the sessions
// are only worth running if they reach each case.

import unitofwork { KeyFault, Reason, Status }

pub type Outcome =
  // What a call did.
  | loaded_under_replacement
  | loaded_with_gone_key
  | created_with_gone_key
  | changed_under_edit
  | relinked_under_delete
  | left_reference_behind
  | moved_key_reference
  | reverted(Status)
  // Why a call was rejected.
  | rejected(Reason)
  | not_reverted(Reason)
  | not_set_again(Reason)
  // Why a plan was refused.
  | empty_reference
  | dangling_reference
  | meant_replacement
  | new_loop
  | deleted_loop
  | no_order
  | no_order_for_sets
  | clash
  | held_by_key_alone
  // What a save's writes did.
  | filled
  | emptied
  | composite_key
  | replaced
  | handed_over
  | parked
  | split(Status)
  // How a save ended.
  | saved
  | key_reused
  | key_freed_by_same_save
  | write_failed
  | commit_failed
  | bad_generated_key(KeyFault)
