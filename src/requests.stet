// Carries out one request against the saved data. A write returns only once it's safely on disk,
// and a read sees only what's on disk.
import codec
import semaphore
import server/rules
import ./access { User }
import ./batches
import ./commands { Context }
import ./headroom
import ./protocol { Command }
import ./queries
import ./reviewing { HoldTime, Offer }
import ./state { database }

pub type Chance = Int where 0 <= it <= 100  // in percent

pub data Settings { hold_time: HoldTime, practice: Chance }

// Its one permit is held for the whole of a CATEGORY. If two were sorting at once, one could move a
// report ahead of an older one that the other had yet to reach.
pub shared port Sorting = semaphore.Semaphore

// Returns the reply.
pub fn respond(user: User, line: [u8], settings: Settings) -> Text {
  match protocol.parse(user.role, line) {
    :query(query) => queries.run(database.state(), user.name, query, Clock.now())
    :command(command) => match command {
      :set_category(name, _) => semaphore.with_permit(Sorting, () => {
        reply = write(user, command, settings)
        batches.sort_backlog(name)
        reply
      })
      :fetch => {
        // In a backlog that's half sorted, it would choose out of order, and after a long search.
        semaphore.with_permit(Sorting, () => {})
        write(user, command, settings)
      }
      else => write(user, command, settings)
    }
    :purge(producer, age) => "OK {batches.purge(producer, age)}"
  }
}

fn write(user: User, command: Command, settings: Settings) -> Text {
  batches.end_most_late_holds()
  reserve = headroom.Reserve(database.state())
  offer = Offer {
    ticket: codec.hex(Random.bytes(8)),
    hold_time: settings.hold_time,
    is_practice_turn: Random.below(100) < settings.practice and reserve.leaves_room_for_practice(),
    luck: Random.below(1 << 48),
  }

  has_room = reserve.leaves_room_for_new_work()
  database.change(rules.no_caller(), (state, tx) => {
    if command is :acknowledge(_, _) | :forget(_) | :set_profile(_, _) | :set_category(_, _) {
      tx.allow_when_full()
    }

    context = Context { caller: user.name, now: tx.now, offer, has_room }
    commands.run(edit state, command, context)
  })
}
