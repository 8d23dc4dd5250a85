// An item is a message to a role, with a record of who has it.
import ./names { HandoverId, ItemId, Name }

pub type Need = restock | bring | collect | clean | prepare | repair | check

// The limit also keeps a patient's number from passing for a count.
pub type Count = Int where 1 <= it <= 9_999

// Some stock or equipment.
pub data Goods { count: Count, name: Name }

// What is to be done, and where. It has no free text, on purpose.
pub data Duty { need: Need, room: Name, goods: Goods? }

// What the sender said, which never changes.
pub data Message { role: Name, sender: Name, duty: Duty }

pub data Item {
  message: Message,
  sent_at: Moment,

  // The last person that it was given to. They're responsible for it only while they're on duty.
  owner: Name?,
  is_accepted: Bool = false,
  due_at: Moment? = none,
  takeover: Takeover? = none,
}

// An item's latest CONFIRM, for the notices to its sender and to its new owner. A watcher who
// missed it can still tell from this that there was one, and whether the due time changed before it
// or after. The next CONFIRM replaces it, and it doesn't say who lost the item. A `Taking` does
// that.
pub data Takeover { list: HandoverId, due_at: Moment? }

// How a sender says when an item is due.
pub type Deadline = by(Moment) | within(Minutes)

pub type Minutes = Int where 1 <= it <= 7 * 24 * 60

// Minutes count from the sent-at that the item's line shows, which is in whole seconds.
pub fn Deadline.moment(self, sent_at: Moment) -> Moment {
  match self {
    :by(moment) => moment
    :within(minutes) => sent_at.round_down(1s) + 1m * minutes
  }
}

// A closed item. Its owner is the person who completed it.
pub data Completed { item: Item, at: Moment }

// How an item looks at one moment.
pub type Status = uncovered | offered(to: Name) | accepted(by: Name) | completed(by: Name)

pub data Listed { id: ItemId, item: Item, status: Status }
