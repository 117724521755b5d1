// Which dialog about the lunch is open, and which line of the receipt is lit up under the pointer.
import ../lunch/keys { Key }

// Where the payer chose to put a lunch on the tab.
pub type KeptFrom = settle_up | new_lunch | which_lunch

pub type Opened = item(Key) | deal(Key) | new_lunch | keep(KeptFrom)

pub var current: Opened? = none
pub var lit: Key? = none

pub fn open(take line: Opened) { @current = line }

pub fn close() { @current = none }

pub fn light(take item: Key?) { @lit = item }
