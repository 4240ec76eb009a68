// Which of a handler's connections is their latest. Each sign-in replaces those before it.
import shared_state { Table, Visitor }
import ./site { Name }

// One connection's right to send commands in a handler's name, until they sign in again.
pub type SignIn { pub readonly handler: Name, number: Int }

pub type SignIns { counts: Table<Name, Int> }

pub fn SignIns.new() -> SignIns { SignIns { counts: Table() } }

pub fn SignIns.visit_tables(edit self, edit visitor: Visitor) { @counts.visit(edit visitor) }

pub spec fn SignIns.has_issued(self, sender: SignIn) -> Bool {
  sender.number <= @count(sender.handler)
}

// Whether `latest` has replaced all of its handler's sign-ins from `before`, and nobody else's.
pub spec fn SignIns.has_added(self, before: SignIns, latest: SignIn) -> Bool {
  @has_issued(latest) and not @has_replaced(latest) and every earlier: SignIn {
    if before.has_issued(earlier) {
      @has_issued(earlier)
        and @has_replaced(earlier)
          == (before.has_replaced(earlier) or earlier.handler == latest.handler)
    }
  }
}

pub fn SignIns.add(edit self, handler: Name) -> SignIn {
  claim result.handler == handler and @has_added(old self, result)

  number = @count(handler) + 1
  @counts.put(handler, number)
  SignIn { handler, number }
}

pub fn SignIns.has_replaced(self, sender: SignIn) -> Bool { sender.number < @count(sender.handler) }

// How many times the handler has signed in since.
pub fn SignIns.times_replaced(self, sender: SignIn) -> Int {
  @count(sender.handler) - sender.number
}

fn SignIns.count(self, handler: Name) -> Int { @counts.get(handler) else 0 }
