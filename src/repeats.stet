// A write that repeats its Idempotency-Key isn't made twice. This says for how long.
import error
import sha256
import server/saved_state { Tx }
import ./state { State }

// A device can be offline for weeks.
const key_days = 30

pub fn store_options() -> saved_state.Options {
  saved_state.Options {
    idempotency_key_ttl: 24h * key_days,

    // This counts all the keys that are kept, so it has room for today's beside the earlier days'.
    max_idempotency_keys_per_caller: 100_000 * (key_days + 1),
  }
}

// The store does this for any other write, but `members.new_password` ignores the key.
pub fn use_password_key(edit state: State, tx: Tx, key: [u8]) {
  own_key = (tx.user_id, sha256.sha256(key))
  if state.password_keys.get(own_key) is some(used) and tx.now - used <= 24h * key_days {
    fail error.conflict("this key has already changed your password", code: "already_done")
  }

  state.password_keys.put(own_key, tx.now)
}
