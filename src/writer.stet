// Sends a connection's replies. The rules about pins and limits are stated here, on what a manager
// has been sent, so any code that sends a proposal has to prove them.
import server/listener
import ./protocol { Limited, Pinned, Reply }
import ./session { Session }

const max_unanswered_size = 64 << 20  // four of the longest requests

pub type Writer { pub readonly sent: ProofOnly<List<Reply>> = proof_only([]) }

pub fn Writer.new() -> Writer { Writer {} }

// Once a pin or a limit is acknowledged, every later proposal of that call honors it.
pub spec fn may_follow(sent: [Reply], reply: Reply) -> Bool {
  if reply is :proposal(proposal) {
    every pin: Pinned {
      if pin.call == proposal.call and is_in_force(sent, pin) {
        proposal.gives(pin.district, pin.representative)
      }
    }
      and every limit: Limited {
        if limit.call == proposal.call and is_limit_in_force(sent, limit) {
          proposal.keeps_limit(limit.representative, limit.max_trip)
        }
      }
  }
}

// Whether this pin has been acknowledged, and its call hasn't ended since.
pub spec fn is_in_force(sent: [Reply], pin: Pinned) -> Bool {
  last = sent.last() else return false
  if last is :pinned(acknowledged) and acknowledged == pin { return true }
  if last is :done(done) and done.call == pin.call { return false }
  is_in_force(sent[..sent.size - 1], pin)
}

// Whether this limit has been acknowledged, and since then neither replaced nor ended with its
// call.
pub spec fn is_limit_in_force(sent: [Reply], limit: Limited) -> Bool {
  last = sent.last() else return false
  if last is :limited(acknowledged) and acknowledged.replaces(limit) {
    return acknowledged == limit
  }

  if last is :done(done) and done.call == limit.call { return false }
  is_limit_in_force(sent[..sent.size - 1], limit)
}

pub spec fn may_all_follow(sent: [Reply], replies: [Reply]) -> Bool {
  every at, reply in replies { may_follow(sent + replies[..at], reply) }
}

pub fn Writer.send(edit self, edit connection: listener.Connection, replies: [Reply]) {
  proved require may_all_follow(@sent, replies)
  claim if succeeds { @sent == old @sent + replies }

  for reply in replies { @write(edit connection, reply) }

  connection.mark_idle()
}

// Keeps reading as it sends, since a client may write several large scenarios before it reads.
fn Writer.write(edit self, edit connection: listener.Connection, reply: Reply) {
  proved require may_follow(@sent, reply)
  claim before listener.Connection.send_while_reading(_, bytes, _) { bytes == reply.line().bytes }
  claim if succeeds {
    @sent == old @sent + [reply] and listener.Connection.send_while_reading.calls.size == 1
  }

  connection.send_while_reading(reply.line(), max_unanswered_size)
  @sent = proof_only(@sent + [reply])
}

// Whether the session holds every pin and limit that its manager has been promised.
pub spec fn keeps_promises(calls: Session, sent: [Reply]) -> Bool {
  every pin: Pinned {
    if is_in_force(sent, pin) { calls.holds(pin) }
  }
    and every limit: Limited {
      if is_limit_in_force(sent, limit) { calls.holds_limit(limit) }
    }
}

// What a Session's methods claim of their replies is enough to send them.
pub proof fn turn_keeps_promises(sent: [Reply], before: Session, after: Session, replies: [Reply]) {
  require keeps_promises(before, sent),
    after.stands_behind(replies),
    after.keeps_pins(before, replies),
    after.keeps_limits(before, replies)
  claim may_all_follow(sent, replies) and keeps_promises(after, sent + replies)

  prove every count in 0..=replies.size {
    every pin: Pinned {
      if is_in_force(sent + replies[..count], pin) {
        (any reply in replies[..count] { reply is :pinned(acknowledged) and acknowledged == pin })
          or (is_in_force(sent, pin) and every reply in replies[..count] {
            not (reply is :done(done) and done.call == pin.call)
          })
      }
    }
  } by {
    in_force_after(sent, replies[..count], pin)
  }

  prove every count in 0..=replies.size {
    every limit: Limited {
      if is_limit_in_force(sent + replies[..count], limit) {
        is_set_or_kept(sent, replies[..count], limit)
      }
    }
  } by {
    limit_in_force_after(sent, replies[..count], limit)
  }

  session.proposals_honor_pins(after, replies)
  session.proposals_keep_limits(after, replies)
}

proof fn in_force_after(sent: [Reply], replies: [Reply], pin: Pinned) {
  claim if is_in_force(sent + replies, pin) {
    (any reply in replies { reply is :pinned(acknowledged) and acknowledged == pin })
      or (is_in_force(sent, pin)
        and every reply in replies { not (reply is :done(done) and done.call == pin.call) })
  }

  if replies.size > 0 { in_force_after(sent, replies[..replies.size - 1], pin) }
}

// Whether these replies acknowledge the limit, or it was in force and none of them lifts it.
spec fn is_set_or_kept(sent: [Reply], replies: [Reply], limit: Limited) -> Bool {
  (any reply in replies { reply is :limited(acknowledged) and acknowledged == limit })
    or (is_limit_in_force(sent, limit) and every reply in replies {
      not (reply is :limited(next) and next.replaces(limit))
        and not (reply is :done(done) and done.call == limit.call)
    })
}

proof fn limit_in_force_after(sent: [Reply], replies: [Reply], limit: Limited) {
  claim if is_limit_in_force(sent + replies, limit) { is_set_or_kept(sent, replies, limit) }

  if replies.size > 0 {
    limit_in_force_after(sent, replies[..replies.size - 1], limit)
  }
}
