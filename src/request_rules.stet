// The rules about requests, which `State.rules` tests after every change. They share no code with
// the mutations, so that one slip can't get past both.
import server/private_rows { Private }
import ./request { Request }
import ./roles { Role }
import ./state { State }

// One request, before and after a change. `was` is none if it's new.
data Step { owner: Text, was: Request?, now: Request }

fn Step.has_moved(self) -> Bool { @was?.stage != @now.stage }
fn Step.is_edit(self) -> Bool { @was?.proposal != @now.proposal }

fn opened(stored: Private<Request>?) -> Request? {
  row = try stored
  row.read(private_rows.read_as(row.owner))
}

// For claims, which never run.
pub spec fn saved_request(db: State, id: Str) -> Request? { opened(db.requests.row(id)) }

fn every_step(before: State, after: State, rule: fn(Step) -> Bool) -> Bool {
  after.requests.all_changes(before.requests, (_, old_row, new_row) => {
    row = new_row else return true
    now = opened(new_row) else return false
    rule(Step { owner: row.owner, was: opened(old_row), now })
  })
}

pub fn are_kept(before: State, after: State) -> Bool {
  after.requests.all_changes(before.requests, (_, old_row, new_row) => {
    was = opened(old_row) else return true
    was.stage is not :approved(_, _) | :withdrawn
      and new_row?.owner == old_row?.owner
      and opened(new_row)?.place_id == was.place_id
  })
}

pub fn begin_with_researcher(before: State, after: State, role: Role) -> Bool {
  every_step(
    before,
    after,
    step => step.was is not none or (role is :researcher and step.now.stage is :with_author),
  )
}

pub fn only_owner_edits(before: State, after: State, user_id: Str) -> Bool {
  every_step(before, after, step => {
    is_owners_move = step.has_moved() and step.now.stage is :with_author | :withdrawn
    step.owner == user_id or not (step.is_edit() or is_owners_move)
  })
}

pub fn edits_clear_approvals(before: State, after: State) -> Bool {
  every_step(before, after, step => not step.is_edit() or step.now.stage is :with_author)
}

pub fn are_decided_in_order(before: State, after: State, user_id: Str, role: Role) -> Bool {
  every_step(before, after, step => {
    if not step.has_moved() { return true }
    match (step.was?.stage, step.now.stage) {
      (_, :with_author | :withdrawn) => true
      (some(:with_author), :with_producer(author_id)) => role is :author and author_id == user_id
      (some(:with_author), :returned(_)) => role is :author
      (some(:with_producer(first)), :approved(author_id, producer_id)) =>
        role is :producer and author_id == first and producer_id == user_id
      (some(:with_producer(_)), :returned(_)) => role is :producer
      else => false
    }
  })
}

pub fn approvers_are_independent(before: State, after: State, user_id: Str) -> Bool {
  every_step(before, after, step => {
    if not step.has_moved() { return true }
    match step.now.stage {
      :with_producer(_) => user_id != step.owner
      :approved(author_id, _) => user_id != step.owner and user_id != author_id
      else => true
    }
  })
}

pub fn only_approval_puts_in_force(before: State, after: State) -> Bool {
  after.in_force.all_changes(before.in_force, (place_id, _, new_row) => {
    in_force = new_row else return false
    was = opened(before.requests.get(in_force.request_id)) else return false
    now = opened(after.requests.get(in_force.request_id)) else return false
    was.stage is :with_producer(_)
      and now.stage is :approved(_, _)
      and now.place_id == place_id
      and now.proposal.pronunciation == in_force.pronunciation
  })
}

pub fn approval_puts_in_force(before: State, after: State) -> Bool {
  every_step(before, after, step => {
    step.now.stage is not :approved(_, _)
      or after.in_force.get(step.now.place_id)?.pronunciation == step.now.proposal.pronunciation
  })
}

// Retakes are worked out from these two tables alone.
pub fn returns_leave_retakes(before: State, after: State) -> Bool {
  are_same = after.in_force.all_changes(before.in_force, (_, _, _) => false)
    and after.lines.all_changes(before.lines, (_, _, _) => false)
  every_step(before, after, step => are_same or step.now.stage is not :returned(_))
}

// A request that begins to wait, whether it's new or sent again, is the only one for its name.
pub fn wait_alone(before: State, after: State) -> Bool {
  after.requests.all_new_values(
    before.requests,
    row => pending_place(row),
    place => if place is some(id) { has_just_one_pending(after, id) } else { true },
  )
}

fn has_just_one_pending(db: State, place_id: Text) -> Bool {
  // This speaks of the rows themselves, so a slip in their index can't hide a second one.
  claim every first: Text {
    every second: Text {
      if result and is_pending_for(db, first, place_id) and is_pending_for(db, second, place_id) {
        first == second
      }
    }
  }

  db.requests.count_by(it => it.pending, place_id) == 1
}

pub spec fn is_pending_for(db: State, id: Text, place_id: Str) -> Bool {
  pending_place(db.requests.row(id)) == place_id
}

fn pending_place(stored: Private<Request>?) -> Text? {
  saved = try opened(stored)
  if saved.stage is :with_author | :with_producer(_) { saved.place_id } else { none }
}
