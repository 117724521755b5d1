// Which dialog about the lunch is open, and which line of the receipt is lit up under the pointer.
import ../lunch/answers { Key }

pub type Opened = item(Key) | deal(Key) | keep

pub var current: Opened? = none
pub var lit: Key? = none

pub fn open(take line: Opened) { @current = line }

pub fn close() { @current = none }

pub fn light(take item: Key?) { @lit = item }
