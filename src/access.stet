// Who may do what. A server holds one network, and everyone who's signed in may read all of it.
import error
import server/members
import server/saved_state { Tx }
import ./change { Kind }

// server/members stores a role as its rank.
pub table Role  | rank: Int {
  planner       | 0
  surveyor      | 1
  administrator | 2
}

pub fn role_with_rank(rank: Int) -> Role {
  match rank {
    0 => :planner
    1 => :surveyor
    2 => :administrator
    else => panic("only the ranks of roles are stored")
  }
}

pub type Action =
  | manage_people
  | define_properties
  | survey
  | delete_pipes
  | save_views
  | change_any_view

table role_may(role: Role, action: Action) -> Bool {
  :administrator | _           => true
  :surveyor      | :survey     => true
  :planner       | :save_views => true
  _              | _           => false
}

// A change that's made for nobody, such as a failed login, has rank 0 but no role.
pub fn may(tx: Tx, action: Action) -> Bool {
  not tx.user_id.is_empty() and role_may(role_with_rank(tx.role), action)
}

pub fn permit(tx: Tx, action: Action) {
  if not may(tx, action) {
    fail error.forbidden("your role can't do that", code: "not_allowed")
  }
}

pub fn needed_to_undo(kind: Kind) -> Action {
  if kind is :delete { :delete_pipes } else { :survey }
}

pub fn may_change_view(tx: Tx, author: Str) -> Bool {
  may(tx, if author == tx.user_id { :save_views } else { :change_any_view })
}

pub fn permit_view_change(tx: Tx, author: Str) {
  if not may_change_view(tx, author) {
    fail error.forbidden(
      "only its planner or an administrator can change a view",
      code: "not_allowed",
    )
  }
}

// An administrator may change anyone's account but their own, so there's always one left.
pub fn permit_account_change(tx: Tx, member_id: Str) -> members.Permission {
  permit(tx, :manage_people)
  if member_id == tx.user_id {
    fail error.forbidden("ask another administrator to change your account", code: "own_account")
  }

  members.allowed_by_app()
}

expect Role.all.all(role => role_with_rank(role.rank) == role)
