// A mailbox has one session at a time.
import tasks
import server/scenarios
import ./helpers/client { ask, sign_in, sign_off, try_sign_in }
import ./helpers/machine { Ending, interrupt, with_server }
import ./helpers/replies { locked, signed_in, wrong_password }
import ./helpers/staff { password_of }

test "a session locks its own mailbox, and no other" with scenarios {
  with_server(() => {
    sign_in("ann")
    for name in ["ann", "Ann"] { expect try_sign_in("b", name, password_of("ann")) == locked }

    expect try_sign_in("b", "ann", "a guess") == wrong_password
    sign_in("bo")
    expect ask("ann", "NOOP") == "+OK"
  })
}

test "the lock is freed however the session ends" with scenarios {
  with_server(() => {
    sign_in("ann")
    interrupt(each(Ending.all))
    expect try_sign_in("b", "ann", password_of("ann")) == signed_in
    sign_off("b")
    expect try_sign_in("c", "ann", password_of("ann")) == signed_in
  })
}

test "of those who sign in at once, exactly one gets the mailbox" with scenarios {
  with_server(() => {
    replies = simulate(only: [], () => {
      tasks.map_index(3, i => try_sign_in("client-{i}", "ann", password_of("ann")))
    })

    expect replies.sorted() == [signed_in, locked, locked]
  })
}
