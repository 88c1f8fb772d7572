// Which fix each person has in hand, so that two people don't set off to try the same one unawares.
import calls
import server/backend { Tx }
import ./access
import ./account
import ./owing
import ./promises
import ./rows { Hand }
import ./state { State }

export mutation pick_up(edit db: State, edit tx: Tx, breakdown_id: Text, fix_id: Text) {
  _ = access.fix_for(db, access.open_breakdown(db, breakdown_id), fix_id)
  if db.attempts.has((breakdown_id, fix_id)) {
    fail calls.invalid("Someone has just tried that fix.")
  }

  if db.hands.get((breakdown_id, tx.user_id)) == fix_id { return }
  put_down_ended(edit db, tx.user_id)
  db.hands.put((breakdown_id, tx.user_id), fix_id)
  db.interruptions.put((breakdown_id, tx.user_id), Set())
}

fn put_down_ended(edit db: State, user_id: Text) {
  claim identical(db, State { ..old db, hands: db.hands })
  claim every key: (Text, Text) {
    if key.1 == user_id and not promises.is_going_on(old db, key.0) {
      db.hands.row(key) is none
    } else {
      identical(db.hands.row(key), (old db).hands.row(key))
    }
  }

  held = db.hands.all_with_key(it => it.user, user_id).keys()
  ended = held.filter(key => not is_open(db, key.0))
  for done, key in ended {
    invariant every other: (Text, Text) {
      if ended[..done].has(other) {
        db.hands.row(other) is none
      } else {
        identical(db.hands.row(other), (old db).hands.row(other))
      }
    }

    db.hands.remove(key)
  }
}

fn is_open(db: State, breakdown_id: Text) -> Bool {
  db.breakdowns.get(breakdown_id) is some(breakdown) and breakdown.end is none
}

export mutation put_down(edit db: State, edit tx: Tx, breakdown_id: Text) {
  db.hands.remove((breakdown_id, tx.user_id))
}

pub fn interrupt(edit db: State, held: [Hand], ended_id: Text) {
  claim identical(db, State { ..old db, interruptions: db.interruptions })
  claim keeps_interruptions(old db, db)

  for hand in held {
    key = (copy hand.breakdown_id, copy hand.user_id)
    var ids = db.interruptions.get(key) else Set()
    ids.add(ended_id)
    db.interruptions.put(key, ids)
  }
}

pub spec fn keeps_interruptions(before: State, after: State) -> Bool {
  every key: (Text, Text) {
    if before.interruptions.row(key) is some(was) {
      after.interruptions.row(key) is some(ids) and was.all(id => ids.has(id))
    }
  }
}

// Whether it has been in hand ever since that breakdown ended. A result ends the warning, unless
// it's a success that was confirmed over this very fix. A fix that an earlier release saw picked up
// has no row, and is taken to have been held all along.
fn is_interrupted_by(db: State, hand: Hand, ended_id: Text) -> Bool {
  claim result == promises.is_warned_of(db, hand, ended_id)

  key = (copy hand.breakdown_id, copy hand.user_id)
  db.hands.get(key) == hand.fix_id
    and listed_by(db, ended_id).has(hand)
    and db.interruptions.get(key)?.has(ended_id) != false
    and (not db.attempts.has((hand.breakdown_id, hand.fix_id))
      or listed_by(db, hand.breakdown_id).has(hand))
}

fn listed_by(db: State, ended_id: Text) -> List<Hand> {
  db.breakdowns.get(ended_id)?.end?.interrupted else []
}

pub fn warned_of(db: State, ended_id: Text) -> List<Hand> {
  claim every hand: Hand {
    result.has(hand) == promises.is_warned_of(db, hand, ended_id)
  }

  listed_by(db, ended_id).filter(hand => is_interrupted_by(db, hand, ended_id))
}

// Those with an untried fix in hand on these open breakdowns of the machine, and then those who may
// still be inside it. Someone may be both.
pub fn at_work(db: State, machine: Text, open: [Text]) -> List<Hand> {
  claim every hand: Hand {
    result.has(hand)
      == ((open.has(hand.breakdown_id) and promises.is_untried(db, hand))
        or promises.may_be_inside(db, machine, hand))
  }

  held = open.flat_map(id => untried(db, id))
  prove every hand: Hand {
    held.has(hand) == (open.has(hand.breakdown_id) and promises.is_untried(db, hand))
  }

  held + still_inside(db, machine)
}

// Someone who is warned of an ending may be inside for as long as the machine is apart from it.
pub fn still_inside(db: State, machine: Text) -> List<Hand> {
  claim every hand: Hand {
    result.has(hand) == promises.may_be_inside(db, machine, hand)
  }

  endings = owing.endings_on(db, machine)
  warned = endings.flat_map(id => warned_of(db, id))
  prove every hand: Hand {
    warned.has(hand) == endings.any(id => promises.is_warned_of(db, hand, id))
  }

  prove every hand: Hand {
    promises.may_be_inside(db, machine, hand)
      == endings.any(id => promises.is_warned_of(db, hand, id))
  }

  Set.of(warned).keys()
}

// The names of those who have this fix in hand, apart from `user_id`.
pub fn others_trying(db: State, breakdown_id: Str, fix_id: Str, user_id: Str) -> List<Text> {
  hands = db.hands.all().under(breakdown_id).to_list()
  hands.filter_map((((_, holder), held)) => {
    if held == fix_id and holder != user_id { account.name_of(db, holder) } else { none }
  })
}

// A fix stays in hand after it's tried, in case that's taken back, but nobody is then at work on
// it.
pub fn untried(db: State, breakdown_id: Text) -> List<Hand> {
  claim every hand: Hand {
    result.has(hand) == (hand.breakdown_id == breakdown_id and promises.is_untried(db, hand))
  }

  db.hands.all()
    .under(breakdown_id)
    .to_list()
    .map((((_, user_id), fix_id)) => Hand { breakdown_id, user_id, fix_id })
    .filter(hand => not db.attempts.has((breakdown_id, hand.fix_id)))
}
