// The second step, which has the board, and beside it the questions that are still open.
import icons { Icon }
import ../lunch/lunch { Lunch }
import ../questions/question { Blank, Outcome, Question }
import ./amount_form { AmountForm }
import ./board { Board }
import ./deal_dialog { DealDialog }
import ./item_dialog { ItemDialog }
import ./opened
import ./state
import ./tally { Tally }

pub view Untangle() {
  <div class="untangle">
    <aside id="questions" aria-labelledby="questions-title" tabindex="-1">
      <Tally lunch={state.today}/>
      <h2 id="questions-title" aria-live="polite">
        if state.to_ask.is_empty() {
          "No questions left"
        } else {
          {state.to_ask.size.with_noun("question", "questions")}
        }
      </h2>
      for asked in state.to_ask { <QuestionCard asked={asked}/> }
      <p class="reminder">
        <Icon name={icons.package_x}/>
        <span>
          "A receipt can't tell what was in the bag. Mark any line that never arrived, or open one to change it."
        </span>
      </p>
      <button class.primary={state.to_ask.is_empty()} on.click={state.go_to(:settle_up)}>
        "See what everyone owes" <Icon name={icons.arrow_right}/>
      </button>
    </aside>
    <Board lunch={state.today}/>
    <OpenLine lunch={state.today}/>
  </div>
}

view OpenLine(lunch: Lunch) {
  if lunch.entries.first_where(entry => opened.current == :item(entry.item.key)) is some(entry) {
    <ItemDialog lunch={lunch} entry={entry}/>
  } else if lunch.deals.find_where(deal => opened.current == :deal(deal.key)) is some(position) {
    <DealDialog lunch={lunch} position={position}/>
  }
}

view QuestionCard(asked: Question) {
  <section
    class="question"
    aria-label={asked.text}
    on.pointerenter={opened.light(asked.item)}
    on.pointerleave={opened.light(none)}
  >
    <h3>{asked.topic.title}</h3>
    <p>{asked.text}</p>
    <div class="choices">
      if asked.blank is some(blank) {
        // The same question may go on to another part of that name.
        <AmountForm
          key={asked.item}
          label={blank_label(blank)}
          currency={state.receipt.currency()}
          on.enter={follow(:decide(blank.filled(value)))}
        />
      }
      for at, choice in asked.choices key at {
        <button class="small" on.click={follow(choice.outcome)}>{choice.label}</button>
      }
    </div>
  </section>
}

fn blank_label(blank: Blank) -> Text {
  match blank {
    :separate_price(part) => "Price of {part.name}"
    :limit(_) => "Price of what was asked for"
  }
}

fn follow(outcome: Outcome) {
  // The card is about to go, and won't hear the pointer leave.
  opened.light(none)
  match outcome {
    :decide(decision) => state.decide(decision)
    :open_paste => state.go_to(:paste)
    :open_item(key) => opened.open(:item(key))
    :open_deal(key) => opened.open(:deal(key))
  }
}
