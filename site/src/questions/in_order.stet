// Gathers what the page still needs to ask the payer, in the order that it's asked.
import ../lunch/answers { Answers }
import ../lunch/lunch { Lunch }
import ./complaints { about_complaint }
import ./deals { about_offer, about_overcharge, about_price }
import ./eaters { about_eaters, about_leftover }
import ./lost_answers { about_lost_answers }
import ./mended_names { about_people }
import ./question { Question }
import ./requests { about_guess, about_substitute, about_unlisted }
import ./toppings { about_toppings }
import ./total { about_gap, about_left_out, about_refunds }
import ./who_had_which { about_helpings }

pub fn open_questions(lunch: Lunch, answers: Answers) -> List<Question> {
  var asked = List<Question?>()
  asked.push(about_left_out(lunch))
  asked.push(about_refunds(lunch))
  asked.push(about_gap(lunch, answers))
  for question in about_people(lunch, answers) { asked.push(question) }
  for question in about_lost_answers(lunch, answers) { asked.push(question) }
  for question in about_helpings(lunch) { asked.push(question) }
  for complaint in lunch.chat.complaints { asked.push(about_complaint(lunch, complaint, answers)) }
  for at in 0..lunch.entries.size {
    for question in about_toppings(lunch, at) { asked.push(question) }
  }

  for entry in lunch.entries {
    asked.push(about_guess(lunch, entry) else about_substitute(lunch, entry))
  }

  for at in 0..lunch.chat.requests.size { asked.push(about_unlisted(lunch, at)) }
  for entry in lunch.entries {
    asked.push(about_leftover(lunch, entry, answers) else about_eaters(lunch, entry, answers))
  }

  for at in 0..lunch.deals.size { asked.push(about_offer(lunch, at, answers)) }
  for entry in lunch.entries { asked.push(about_price(lunch, entry)) }
  for at in 0..lunch.deals.size { asked.push(about_overcharge(lunch, at)) }

  var seen = Set.of(answers.settled)
  asked.filter_map(question => question).filter(question => seen.add(question.id))
}
