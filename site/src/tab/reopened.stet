// The lunches that were reopened from the tab. They're saved apart from the lunch that was in hand,
// which waits untouched until they've all been put away.
import json { Json }
import ../lunch/saved { Saved }
import ./kept { Kept, LunchId }

// The page shows the last. One that was pasted over with a new lunch no longer corrects anything.
pub data Reopened { lunches: List<Saved> = [] }

pub Reopened is Json

// A correction that's already begun is taken up where it was left.
pub fn Reopened.open(edit self, lunch: Kept) {
  claim @lunches.size > 0 and @lunches[@lunches.size - 1].corrects == lunch.id
  claim every was in old @lunches { @lunches.any(it => identical(it, was)) }

  saved = if @lunches.find_where(it => it.corrects == lunch.id) is some(at) {
    @lunches.remove(at)
  } else {
    Saved { chat: lunch.chat, receipt: lunch.receipt, answers: lunch.answers, corrects: lunch.id }
  }

  @lunches.push(saved)
}

pub fn Reopened.abandon(edit self, id: LunchId) { @lunches.retain(it => it.corrects != id) }
